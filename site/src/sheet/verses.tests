import test_tabs { css }
import ../helpers { accented, box, open_with, open_with_pasted, parts }

with test_tabs

test "two numbered verses of three lines each have the whole tune, and no gap between them" {
  words = """
    1 The Lord is my light,
    my help and my salvation;
    whom shall I fear?
    2 The Lord is my strength,
    the stronghold of my life;
    before whom shall I shrink?
    """
  tab = open_with(words)
  expect tab.texts(css(".line .sign")) == ["†", "*", "†", "*"]
  expect tab.texts(css(".second_half .accent .letters")) == ["fear", "shrink"]
  expect tab.count(css(".opens-stanza")) == 1

  tab.type(box, words.replace("1 ", "").replace("2 ", ""))
  expect tab.texts(css(".line .sign")) == ["*", "*", "*"]
  expect tab.texts(css(".second_half .accent .letters")) == ["va", "strength", "shrink"]
}

test "with typed signs, only a number keeps a verse's third line from being the next one's flex" {
  words = """
    Happy are the merciful, *
    for they shall find mercy,
    and they shall see God.
    Happy are the lowly, *
    for they shall have the earth.
    """
  expect parts(open_with_pasted(words)) == "first second flex first second"
  numbered = "1 " + words.replace("\nHappy", "\n2 Happy")
  expect parts(open_with_pasted(numbered)) == "first second second first second"
}

const lectionary = """
  1b be glad : and sing unto the Lord.
  2a Serve the Lord with gladness : and come before his presence with a song.
  3A fire goeth before him : and burneth up his enemies.
  """

test "a verse number's letter is shown with it, and isn't sung" {
  tab = open_with_pasted(lectionary)
  expect parts(tab) == "first second first second first second"
  expect tab.texts(css(".first_half .verse-number")) == ["1b", "2a", "3"]
  expect tab.texts(css(".first_half [id$='-0'] .letters")) == ["be", "Serve", "A"]
  expect not tab.has_text(css("main"), "Spell out") and tab.count(css(".flag-count")) == 0
}

test "punctuation that's typed after a sign is shown before it" {
  tab = open_with(
    each(
      "The Lord is my shepherd*;\nI shall not want.",
      "The Lord is my shepherd*; I shall not want.",
    )
  )
  expect tab.texts(css(".line :is(.text, .sign)")).join(" ")
    == "The Lord is my shep herd; * I shall not want."
  tab.type(box, "He said * “Be still.”")
  expect tab.texts(css(".line :is(.text, .sign)")) == ["He", "said", "*", "“Be", "still.”"]
}

test "words are spaced as they were typed" {
  tab = open_with("thy loving-kindness is—good")
  expect tab.texts(css(".spaced .letters")) == ["thy", "kind", "ness"]
}

test "a dash has the spaces that were typed around it, on screen and on paper" {
  tab = open_with("my soul — it waits for the Lord\nmy soul—it waits for the Lord")
  for is_printing in [false, true] {
    tab.set_printing(is_printing)
    expect tab.texts(css(":is(#syllable-0-1, #syllable-1-1) .text")) == ["soul —", "soul—"]
    (apart, close) =
      (tab.bounding_box(css("#syllable-0-1")), tab.bounding_box(css("#syllable-1-1")))
    expect apart.width > close.width + 2.0
    expect tab.bounding_box(css("#syllable-0-2")).x > apart.x + apart.width + 2.0
    expect tab.bounding_box(css("#syllable-1-2")).x < close.x + close.width + 1.0
  }
}

test "a soft hyphen in pasted words doesn't move the accent" {
  tab = open_with("The Lord is my shep\u{ad}herd")
  expect accented(tab) == ["shep"] and tab.count(css(".word")) == 5
}

test "hints about breaking lines change no mark, wherever they are in the words" {
  hint = each("\u{ad}", "\u{2060}")
  words = "1 my shepherd, *\n\n12 his name’s sake"
  marks = css(".verse-number, .sign, .word, .syllable, .accent, .lead_in, .turn")
  plain = open_with(words).texts(marks)
  var hinted = ""
  for c in words.chars { hinted.add("{c}{hint}") }
  expect open_with_pasted(hinted).texts(marks) == plain
}
