import test_tabs { BrowserTab, css, wait }
import ../helpers { accented, box, click_syllable, corrected, open_with, open_with_pasted, parts }

with test_tabs

// Each line's syllables, run together.
fn lines(tab: BrowserTab) -> List<Text> {
  List.filled_by(
    tab.count(css(".line")),
    at => tab.texts(css("[id^='syllable-{at}-'] .letters")).join(""),
  )
}

const shepherd = """
  R. The Lord is my shepherd; * there is nothing I shall want.
  Fresh and green are the pastures
  where he gives me repose. R.
  He guides me along the right path;
  he is true to his name.
  (R.)
  """

test "a response is shown in full at each cue, with one R. in its margin" {
  set_time_limit(120s)
  tab = open_with(shepherd)
  response: List<Text> = ["TheLordismyshepherd", "thereisnothingIshallwant"]
  for layout in ["Marks", "Notes"] {
    tab.click(layout)
    expect lines(tab)
      == response
        + ["Freshandgreenarethepastures", "wherehegivesmerepose"]
        + response
        + ["Heguidesmealongtherightpath", "heistruetohisname"]
        + response
    expect parts(tab) == List.filled(5, "first second").join(" ")
    expect accented(tab).join(" ") == "shep want pas pose shep want path name shep want"
    expect tab.texts(css(".cue")) == ["R.", "R.", "R."]
    expect [0, 4, 8].all(at => tab.count(css(".cue + .words #syllable-{at}-0")) == 1)
    expect List.filled_by(10, at => tab.count(css(".response #syllable-{at}-0")))
      == [1, 1, 0, 0, 1, 1, 0, 0, 1, 1]
  }
}

test "Listen sings each repeat in its turn, and lights only that copy" {
  set_time_limit(120s)
  tab = open_with(shepherd)
  tab.click("Listen")
  var lit = List<Text>()
  while tab.is_visible("Stop") {
    expect tab.count(css(".sounding")) == 1
    id = tab.attribute(css(".sounding"), "id") else ""
    if lit.last() != id { lit.push(id) }
    wait(200ms)
  }

  sizes = [6, 7, 7, 6, 6, 7, 8, 6, 6, 7]
  expect lit
    == List
      .filled_by(10, line => List.filled_by(sizes[line], at => "syllable-{line}-{at}"))
      .flat_map(it => it)
  tab.click("Listen to line 6")
  expect tab.texts(css("#syllable-5-0.sounding")) == ["there"]
}

fn expect_want_corrected(tab: BrowserTab) {
  expect tab.texts(css(".corrected[aria-pressed=false] .letters")) == ["want", "want", "want"]
  expect tab.texts(css(".response.second_half .accent .letters")) == ["I", "I", "I"]
  expect tab.is_visible("1 stress corrected, shown in blue.")
}

test "a click on any copy corrects them all, through Undo, another tune, a reload and an edit" {
  set_time_limit(120s)
  tab = open_with(shepherd)
  click_syllable(tab, 9, 6)
  expect_want_corrected(tab)
  expect tab.is_focused(css("#syllable-9-6"))
  tab.click("Undo")
  expect corrected(tab).is_empty() and accented(tab).count(it => it == "want") == 3
  tab.click("Redo")
  expect_want_corrected(tab)

  tab.click("Choose a tune")
  tab.click("Tone I")
  expect corrected(tab) == ["want", "want", "want"]
  tab.click("Tone VIII")
  tab.reload()
  expect_want_corrected(tab)
  tab.type(box, shepherd.replace("shepherd", "keeper"))
  expect_want_corrected(tab)
  expect lines(tab).count(it => it == "TheLordismykeeper") == 3
}

test "a repeat has its response's colon and correction, but not its direction" {
  tab = open_with_pasted(
    "R. Have mer-cy, O Lord\{All}: for we have sinned.\n3b Against thee only have I sinned : and done this evil in thy sight. R."
  )
  expect parts(tab) == "second first second second"
  expect accented(tab) == ["sinned", "sinned", "sight", "sinned"]
  expect tab.texts(css(".verse-number")).join("") == "3b"
  expect tab.texts(css(".response .text")).join(" ")
    == "Have mer- cy, O Lord All : for we have sinned. Have mer- cy, O Lord: for we have sinned."

  click_syllable(tab, 3, 0)
  tab.reload()
  expect tab.texts(css(".response .corrected[aria-pressed=true] .letters")) == ["Have", "Have"]
  expect tab.is_visible("1 stress corrected, shown in blue.")
}

test "a word is divided from a repeat as it is from the response" {
  tab = open_with("R. Blessed be God\nO praise the Lord R.")
  tab.click("division")
  click_syllable(tab, 2, 0)
  tab.click("Break after Bless")
  tab.click("Done")
  expect tab.texts(css(".response .letters")).join(" ") == "Blessed be God Blessed be God"
}

test "a short response is flagged on every copy, and counted once" {
  set_time_limit(120s)
  tab = open_with(
    "R. Praise him.\nPraise the Lord, all you nations;\nglorify him, all you peoples;\nhe is faithful for ever. ℟\nGreat is his love for us;\nhe is faithful for ever.\n℟."
  )
  expect parts(tab) == "second flex first second second first second second"
  expect tab.count(css(".response .flag")) == 3 and tab.count(css(".flag")) == 3
  for _ in 0..3 {
    tab.click("1 line is too short")
    expect tab.is_focused(css("#syllable-0-0"))
  }

  tab.click("Choose a tune")
  expect tab.texts(css("[aria-label='Tone VIII'] .fit")) == ["1 line too short"]
}

test "a count skips the repeats, and finds the lines after them" {
  tab = open_with("R. Psalm 1\nR.\nR.\nPsalm 2 R.")
  expect tab.count(css(".flag")) == 10
  for count in ["2 lines are too short", "2 lines need spelling out"] {
    for line in [0, 3, 0] {
      tab.click(count)
      expect tab.is_focused(css("#syllable-{line}-0"))
    }
  }
}

test "a response that's typed out again has corrections of its own" {
  set_time_limit(120s)
  tab = open_with(
    "R. Lord, have mercy upon us.\nR.\nR. Christ, have mercy upon us.\nR.\nR. Lord, have mercy upon us."
  )
  expect tab.texts(css("[id$='-0'] .letters")) == ["Lord", "Lord", "Christ", "Christ", "Lord"]
  click_syllable(tab, 1, 1)
  expect tab.texts(css(":is(#syllable-0-1, #syllable-1-1).corrected")) == ["have", "have"]
  expect corrected(tab).size == 2
}

test "a digit in a response is warned of on every copy, and counted once" {
  tab = open_with("R. 1 The Lord is my shepherd\nR.")
  warning = "Spell out or remove the digits or & in this line."
  expect tab.texts(css(".flag")) == [warning, warning]
  expect tab.is_visible("1 line needs spelling out")

  tab.type(box, "R. \{1} The Lord is my shepherd\nR.")
  expect tab.count(css(".flag, .flag-count")) == 0 and tab.count(css(".line")) == 2
  expect tab.texts(css(".direction")) == ["1"]
    and tab.count(css(".line:first-child .direction")) == 1
}

test "a cue with no response above it is warned of between its stanzas, on screen and on paper" {
  set_time_limit(120s)
  tab = open_with(
    "Praise the Lord, all you nations;\nglorify him, all you peoples. R.\nGreat is his love for us;\nhe is faithful for ever."
  )
  expect parts(tab) == "first second first second" and tab.count(css(".flag-count")) == 0
  for is_printing in [false, true] {
    tab.set_printing(is_printing)
    expect tab.texts(css(".lines > :nth-child(3) > *"))
      == ["R.", "There is no response above to repeat."]
    expect tab.texts(css(".cue")) == ["R."] and tab.has_text(css(".key"), "R. Response")
  }
}

test "a psalm that has only a direction and a cue shows them, and has nothing to sing" {
  tab = open_with(`{All} ℟`)
  expect tab.texts(css(".direction, .cue, .flag"))
    == ["All", "R.", "There is no response above to repeat."]
  expect tab.is_disabled("Listen") and tab.count(css(".blank")) == 0
}

test "the key explains R. only if it's used" {
  tab = open_with("R. O praise the Lord")
  expect tab.has_text(css(".key"), "R. Response, sung by all")
  tab.type(box, "O praise R. the Lord")
  expect not tab.has_text(css(".key"), "R.")
}
