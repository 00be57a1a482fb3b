import test_tabs { BrowserTab, css }
import ./helpers { box, open_with, open_with_pasted }
import ./tones

with test_tabs

test "the notes layout puts every syllable's notes on a staff, and is remembered" {
  tab = open_with("I shall not want")
  expect tab.count(css(".line ellipse")) == 0
  tab.click("Notes")

  // The notes are C, B, C and A slurred to G. Each step down the staff adds 4.
  heights =
    [0, 1, 2, 3].map(at => tab.attribute(css("#syllable-0-{at} ellipse[cx='7']"), "cy") else "")
  expect heights == ["22", "26", "22", "30"]
  expect tab.attribute(css("#syllable-0-3 ellipse[cx='18']"), "cy") == "34"
  expect tab.count(css(".line ellipse")) == 5 and tab.count(css(".line .slur")) == 1

  tab.type("Size of the text", "large")
  tab.reload()
  expect tab.attribute("Notes", "aria-pressed") == "true"
    and tab.count(css(".sheet.size-large")) == 1
}

test "the count of short lines leads to each in turn" {
  tab = open_with("Praise him\nPraise him\nPraise him\nO praise him")
  for line in [1, 3, 1] {
    tab.click("2 lines are too short")
    expect tab.is_focused(css("#syllable-{line}-0"))
  }
}

test "mending a short line doesn't make the count skip the next" {
  tab = open_with("Praise him\n\nPraise him\n\nPraise him")
  tab.click("3 lines are too short")
  tab.type(box, "O come and praise him\n\nPraise him\n\nPraise him")
  tab.click("2 lines are too short")
  expect tab.is_focused(css("#syllable-1-0"))
}

test "whichever lines are mended between presses, each press goes to the next that's still flagged" {
  set_time_limit(120s)
  (flawed, count) = ("Praise him", css(".short-lines"))
  presses = each(1..=3)
  tab = open_with("")
  for flags in 1..8 {
    tab.type(box, [flawed, flawed, flawed].join("\n\n"))
    tab.reload()
    for _ in 0..presses { tab.click(count) }
    left = [0, 1, 2].filter(line => (flags >> line) % 2 == 1)
    rows = [0, 1, 2].map(line => if left.has(line) { flawed } else { "O come and sing" })
    tab.type(box, rows.join("\n\n"))
    tab.click(count)
    next = left.first_where(line => line >= presses) else left[0]
    expect tab.is_focused(css("#syllable-{next}-0"))
  }
}

const spell_out = "Spell out or remove the digits or & in this line."

const with_digits = """
  4 For 1000 years in your sight
  are but as yesterday.
  5 Give thanks & praise
  to God for ever.
  """

// The flags under each line of the sheet.
fn flags_by_line(tab: BrowserTab) -> List<List<Text>> {
  List.filled_by(tab.count(css(".line")), at => tab.texts(css(".line:nth-child({at + 1}) .flag")))
}

test "lines with digits or & are flagged and counted, apart from short lines, until they're spelled out" {
  tab = open_with(with_digits)
  expect flags_by_line(tab) == [[spell_out], [], [spell_out], []]
  for line in [0, 2, 0] {
    tab.click("2 lines need spelling out")
    expect tab.is_focused(css("#syllable-{line}-0"))
  }

  expect tab.count(css(".short-lines")) == 0
  tab.click("Choose a tune")
  expect tab.texts(css("[aria-label='Tone VIII'] .fit")) == ["Fits every line"]

  tab.click("Words")
  spelled = with_digits.replace("1000", "a thousand")
  tab.type(box, spelled)
  expect tab.is_visible("1 line needs spelling out")
  tab.type(box, spelled.replace("&", "and"))
  expect not tab.has_text(css(".sheet-tools"), "spelling out") and tab.count(css(".flag")) == 0
}

test "only the digits that start a line are its verse number" {
  tab = open_with(
    "[3] The Lord is my shepherd\n23:1 The Lord is my shepherd\n10,000 shall fall at thy right hand\n40 years long was I grieved"
  )
  expect flags_by_line(tab) == [[spell_out], [spell_out], [spell_out], []]
  expect tab.texts(css(".verse-number")) == ["", "23", "", "40"]
}

test "a line may have both flags, and each count keeps its own place" {
  tab = open_with("Psalm 1\n\nO praise him\n\nGive thanks & praise to God")
  expect flags_by_line(tab).map(flags => flags.size) == [2, 1, 1]
  for (count, line) in [
    ("are too short", 0), ("need spelling out", 0), ("need spelling out", 2), ("are too short", 1),
  ] {
    tab.click("2 lines {count}")
    expect tab.is_focused(css("#syllable-{line}-0"))
  }
}

test "a line is warned of exactly when it shows a digit or & outside its number, whatever the tune" {
  set_time_limit(120s)
  pieces = ["O", "0", "9", "&", " ", "*", ",", "٣"]
  first = each(0..8)
  rows = List.filled_by(64, at => "{pieces[first]}{pieces[at / 8]}{pieces[at % 8]}")
  tab = open_with_pasted(rows.map(row => "{row}\n{row} Lord").join("\n"))
  expected =
    tab.texts(css(".line .words")).map(shown => shown.bytes.any(it => "0123456789&".has(it)))
  expect expected.has(true)
  tab.click("Choose a tune")
  for tune in ["Tone VIII", tones.built_in[first + 1].name] {
    tab.click(tune)
    expect tab.texts(css(".line")).map(line => line.contains(spell_out)) == expected
    expect tab.is_visible("{expected.count(it => it)} lines need spelling out")
  }
}

test "the warning about digits is printed" {
  tab = open_with("For 1000 years in your sight")
  tab.set_printing(true)
  expect tab.is_visible(spell_out) and not tab.is_visible("1 line needs spelling out")
}

test "the key explains a flex only if there is one" {
  tab = open_with("Praise him\nPraise him\nPraise him")
  expect tab.has_text(css(".key"), "† Dip to A, and go on")
  tab.type(box, "Praise him")
  expect not tab.has_text(css(".key"), "†")
}

test "a printout has the sheet with its flags, and nothing else" {
  tab = open_with("O praise him")
  tab.set_storage_full(true)
  tab.type("Title", "Unsaved")
  others = [css(".top-bar"), css(".side"), css(".sheet-tools"), css(".storage-warning")]
  expect others.all(part => tab.is_visible(part))
  tab.set_printing(true)
  expect not others.any(part => tab.is_visible(part))
  expect tab.is_visible(css(".sheet")) and tab.is_visible(css(".flag"))
}
