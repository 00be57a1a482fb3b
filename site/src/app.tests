import test_tabs { css, open_tab }
import ./helpers {
  accented, box, click_syllable, corrected, lead_ins, open_with, open_with_pasted, stressed, turns,
}

with test_tabs

test "the page opens on a marked psalm" {
  tab = open_tab("/")
  expect tab.texts(css(".sheet h2")) == ["Psalm 23"]
  expect accented(tab).join(" ") == "shep want pas wa soul sake death e with com en o life e"
  expect tab.texts(css(".verse-number")).join("") == "123456"
  expect tab.count(css(".flag")) == 0
}

test "typed words are divided, stressed and marked" {
  tab = open_with("“Bless the Lord, O my soul:\nand forget not all his benefits.”")
  expect tab.texts(css(".syllable")).join(" ")
    == "“Bless the Lord, O my soul: and for get not all his be ne fits.”"
  expect stressed(tab) == ["Bless", "Lord", "soul", "get", "all", "be"]
  expect accented(tab) == ["soul", "be"] and lead_ins(tab) == ["all", "his"]
  expect turns(tab) == ["soul", "all"]
  expect tab.texts(css(".line .sign")) == ["*"]
}

test "the sheet shows every word once, on both sides of the bar and in either layout" {
  tab = open_with("1 O\n2 Hmm, 7 rhythms * שלום heav’n\n\nlovingkindness † é—é (Selah)")
  for layout in ["Marks", "Notes"] {
    tab.click(layout)
    shown = [0, 1, 2, 3, 4].map(line => tab.texts(css("[id^='syllable-{line}-'] .text")).join(""))
    expect shown == ["O", "Hmm,7rhythms", "שלוםheav’n", "lovingkindness", "é—é(Selah)"]
    expect tab.count(css(".line")) == 5 and tab.count(css(".word")) == 10
  }
}

test "two numbered verses of three lines each have the whole tune, and no gap between them" {
  words = """
    1 The Lord is my light,
    my help and my salvation;
    whom shall I fear?
    2 The Lord is my strength,
    the stronghold of my life;
    before whom shall I shrink?
    """
  tab = open_with(words)
  expect tab.texts(css(".line .sign")) == ["†", "*", "†", "*"]
  expect tab.texts(css(".second_half .accent .letters")) == ["fear", "shrink"]
  expect tab.count(css(".opens-stanza")) == 1

  tab.type(box, words.replace("1 ", "").replace("2 ", ""))
  expect tab.texts(css(".line .sign")) == ["*", "*", "*"]
  expect tab.texts(css(".second_half .accent .letters")) == ["va", "strength", "shrink"]
}

test "punctuation that's typed after a sign is shown before it" {
  tab = open_with(
    each(
      "The Lord is my shepherd*;\nI shall not want.",
      "The Lord is my shepherd*; I shall not want.",
    )
  )
  expect tab.texts(css(".line :is(.text, .sign)")).join(" ")
    == "The Lord is my shep herd; * I shall not want."
  tab.type(box, "He said * “Be still.”")
  expect tab.texts(css(".line :is(.text, .sign)")) == ["He", "said", "*", "“Be", "still.”"]
}

test "words are spaced as they were typed" {
  tab = open_with("thy loving-kindness is—good")
  expect tab.texts(css(".spaced .letters")) == ["thy", "kind", "ness"]
}

test "a dash has the spaces that were typed around it, on screen and on paper" {
  tab = open_with("my soul — it waits for the Lord\nmy soul—it waits for the Lord")
  for is_printing in [false, true] {
    tab.set_printing(is_printing)
    expect tab.texts(css(":is(#syllable-0-1, #syllable-1-1) .text")) == ["soul —", "soul—"]
    (apart, close) =
      (tab.bounding_box(css("#syllable-0-1")), tab.bounding_box(css("#syllable-1-1")))
    expect apart.width > close.width + 2.0
    expect tab.bounding_box(css("#syllable-0-2")).x > apart.x + apart.width + 2.0
    expect tab.bounding_box(css("#syllable-1-2")).x < close.x + close.width + 1.0
  }
}

test "a soft hyphen in pasted words doesn't move the accent" {
  tab = open_with("The Lord is my shep\u{ad}herd")
  expect accented(tab) == ["shep"] and tab.count(css(".word")) == 5
}

test "hints about breaking lines change no mark, wherever they are in the words" {
  hint = each("\u{ad}", "\u{2060}")
  words = "1 my shepherd, *\n\n12 his name’s sake"
  marks = css(".verse-number, .sign, .word, .syllable, .accent, .lead_in, .turn")
  plain = open_with(words).texts(marks)
  var hinted = ""
  for c in words.chars { hinted.add("{c}{hint}") }
  expect open_with_pasted(hinted).texts(marks) == plain
}

test "arrows follow the tune up and down" {
  tab = open_with("The Lord is my shepherd\nI shall not want")
  expect tab.texts(css(".syllable:has([data-move=up])")) == ["shep", "not"]
  expect tab.texts(css(".syllable:has([data-move=down])")) == ["herd", "shall", "want"]
  expect tab.count(css("#syllable-1-3 [data-move=down]")) == 2
}

test "a click moves the ending, and a second puts it back" {
  tab = open_with("thy rod and thy staff they comfort me")
  click_syllable(tab, 0, 8)
  expect accented(tab) == ["me"] and lead_ins(tab) == ["com", "fort"] and corrected(tab) == ["me"]
  click_syllable(tab, 0, 8)
  expect accented(tab) == ["com"] and corrected(tab).is_empty()
}

test "a short line is flagged until it's mended" {
  tab = open_with("O praise him")
  expect tab.texts(css(".flag"))
    == ["Too short: the tune needs 2 syllables before “praise”, and this line has 1."]
  click_syllable(tab, 0, 2)
  expect tab.count(css(".flag")) == 0
  click_syllable(tab, 0, 2)
  click_syllable(tab, 0, 1)
  expect tab.texts(css(".flag")) == ["Too short: the tune needs 1 stress, and this line has 0."]
}

test "the arrow keys move along a line, even one that has just shrunk" {
  tab = open_with("I will lift up mine eyes")
  tab.press_in(css("#syllable-0-0"), "end")
  expect tab.is_focused(css("#syllable-0-5"))
  tab.type(box, "I will lift")
  tab.press_in(css(".syllable[tabindex='0']"), "left")
  tab.press("enter")
  expect corrected(tab) == ["will"]
}

test "a syllable keeps the focus as its word joins the ending" {
  tab = open_with("I put my trust in him\nfor ever and ever")
  click_syllable(tab, 0, 3)
  tab.press_in(css("#syllable-0-1"), "enter")
  tab.press("enter")
  expect turns(tab)[0] == "put" and tab.is_focused(css("#syllable-0-1"))
}

test "an empty psalm says what to do" {
  tab = open_with(" \n")
  tab.type("Title", "")
  expect tab.is_visible("Untitled psalm")
  expect tab.is_visible("Type or paste the words of a psalm, and they’ll be marked here.")
}

test "every panel and layout fits a phone" {
  tab = open_with("Supercalifragilisticexpialidocious lovingkindnesses\nI shall not want")
  tab.resize(360, 740)
  for button in ["Words", "Choose a tune", "Shape the tune", "Notes"] {
    tab.click(button)
    expect not tab.overflows_horizontally(css("html"))
  }
}

test "a response and a long direction fit a phone, and the paper" {
  set_time_limit(120s)
  long = "\{{"Slowly".repeat(12)} and then softly}"
  tab = open_with_pasted("R.\n{long}\nR. {long} I shall not want * {long}\nR.")
  tab.resize(360, 740)
  for layout in ["Marks", "Notes"] {
    tab.click(layout)
    expect tab.count(css(".direction")) == 3 and not tab.overflows_horizontally(css("html"))
  }

  tab.set_printing(true)
  expect not tab.overflows_horizontally(css("html"))
}

test "a line that wraps keeps its ending on one row" {
  tab = open_with("he leadeth me beside the still waters")
  for width in 320..420 by 20 {
    tab.resize(width, 740)
    boxes = tab.bounding_boxes(css(".syllable:not(.reciting)"))
    expect boxes.size == 4 and boxes.all(it => (it.y - boxes[0].y).abs() < 4.0)
  }
}

test "random clicking and typing breaks nothing" {
  set_time_limit(120s)
  open_tab("/").run_random_steps(80)
}

test "a long word that ends a line is accented on its own stress" {
  sanctuary = each("sanctuary", "sánctuary")
  tab = open_with_pasted(
    "O praise God in his {sanctuary} : I will keep thy testimonies.\nWho shall dwell in thy tabernacle? : deliver me from mine adversaries."
  )
  expect accented(tab).map(it => it.replace("á", "a")) == ["sanc", "tes", "tab", "ad"]
  expect not stressed(tab).any(it => it is "ry" | "nies" | "cle" | "ries")
  tab.click(css(".syllable", text: "mo"))
  expect accented(tab)[1] == "mo"
}

test "a line that ends in small words still finds a stress among them" {
  expect accented(open_with_pasted("Have mercy upon me : for I am weak.")) == ["on", "weak"]
}

test "a word that's typed in its syllables has that word's stresses, and shows its hyphens" {
  tab = open_with_pasted(
    "The Lord is my shep-herd : his mercy endureth for e-ver.\nThe God of my sal-va-tion : Lord, thou hast been our dwelling-place."
  )
  expect accented(tab) == ["shep", "e", "va", "place"]
  expect tab.texts(css("[id^='syllable-2-'] .text")).join(" ") == "The God of my sal- va- tion"
  click_syllable(tab, 0, 5)
  expect accented(tab)[0] == "herd" and corrected(tab) == ["herd"]
}
