import test_tabs { BrowserTab, css, wait }
import ./helpers { accented, box, click_syllable, corrected, open_with, open_with_pasted }

with test_tabs

// Each line's syllables, run together.
fn lines(tab: BrowserTab) -> List<Text> {
  List.filled_by(
    tab.count(css(".line")),
    at => tab.texts(css("[id^='syllable-{at}-'] .letters")).join(""),
  )
}

fn parts(tab: BrowserTab) -> Text {
  List
    .filled_by(tab.count(css(".line")), at => {
      ["flex", "first_half", "second_half"]
        .filter(part => tab.count(css(".{part} #syllable-{at}-0")) == 1)
        .join("")
    })
    .join(" ")
    .replace("_half", "")
}

const shepherd = """
  R. The Lord is my shepherd; * there is nothing I shall want.
  Fresh and green are the pastures
  where he gives me repose. R.
  He guides me along the right path;
  he is true to his name.
  (R.)
  """

test "a response is shown in full at each cue, with one R. in its margin" {
  set_time_limit(120s)
  tab = open_with(shepherd)
  response: List<Text> = ["TheLordismyshepherd", "thereisnothingIshallwant"]
  for layout in ["Marks", "Notes"] {
    tab.click(layout)
    expect lines(tab)
      == response
        + ["Freshandgreenarethepastures", "wherehegivesmerepose"]
        + response
        + ["Heguidesmealongtherightpath", "heistruetohisname"]
        + response
    expect parts(tab) == List.filled(5, "first second").join(" ")
    expect accented(tab).join(" ") == "shep want pas pose shep want path name shep want"
    expect tab.texts(css(".cue")) == ["R.", "R.", "R."]
    expect [0, 4, 8].all(at => tab.count(css(".cue + .words #syllable-{at}-0")) == 1)
    expect List.filled_by(10, at => tab.count(css(".response #syllable-{at}-0")))
      == [1, 1, 0, 0, 1, 1, 0, 0, 1, 1]
  }
}

test "Listen sings each repeat in its turn, and lights only that copy" {
  set_time_limit(120s)
  tab = open_with(shepherd)
  tab.click("Listen")
  var lit = List<Text>()
  while tab.is_visible("Stop") {
    expect tab.count(css(".sounding")) == 1
    id = tab.attribute(css(".sounding"), "id") else ""
    if lit.last() != id { lit.push(id) }
    wait(200ms)
  }

  sizes = [6, 7, 7, 6, 6, 7, 8, 6, 6, 7]
  expect lit
    == List
      .filled_by(10, line => List.filled_by(sizes[line], at => "syllable-{line}-{at}"))
      .flat_map(it => it)
  tab.click("Listen to line 6")
  expect tab.texts(css("#syllable-5-0.sounding")) == ["there"]
}

fn expect_want_corrected(tab: BrowserTab) {
  expect tab.texts(css(".corrected[aria-pressed=false] .letters")) == ["want", "want", "want"]
  expect tab.texts(css(".response.second_half .accent .letters")) == ["I", "I", "I"]
  expect tab.is_visible("1 stress corrected, shown in blue.")
}

test "a click on any copy corrects them all, through Undo, another tune, a reload and an edit" {
  set_time_limit(120s)
  tab = open_with(shepherd)
  click_syllable(tab, 9, 6)
  expect_want_corrected(tab)
  expect tab.is_focused(css("#syllable-9-6"))
  tab.click("Undo")
  expect corrected(tab).is_empty() and accented(tab).count(it => it == "want") == 3
  tab.click("Redo")
  expect_want_corrected(tab)

  tab.click("Choose a tune")
  tab.click("Tone I")
  expect corrected(tab) == ["want", "want", "want"]
  tab.click("Tone VIII")
  tab.reload()
  expect_want_corrected(tab)
  tab.type(box, shepherd.replace("shepherd", "keeper"))
  expect_want_corrected(tab)
  expect lines(tab).count(it => it == "TheLordismykeeper") == 3
}

test "a word is divided from a repeat as it is from the response" {
  tab = open_with("R. Blessed be God\nO praise the Lord R.")
  tab.click("division")
  click_syllable(tab, 2, 0)
  tab.click("Break after Bless")
  tab.click("Done")
  expect tab.texts(css(".response .letters")).join(" ") == "Blessed be God Blessed be God"
}

test "a short response is flagged on every copy, and counted once" {
  set_time_limit(120s)
  tab = open_with(
    "R. Praise him.\nPraise the Lord, all you nations;\nglorify him, all you peoples;\nhe is faithful for ever. ℟\nGreat is his love for us;\nhe is faithful for ever.\n℟."
  )
  expect parts(tab) == "second flex first second second first second second"
  expect tab.count(css(".response .flag")) == 3 and tab.count(css(".flag")) == 3
  for _ in 0..3 {
    tab.click("1 line is too short")
    expect tab.is_focused(css("#syllable-0-0"))
  }

  tab.click("Choose a tune")
  expect tab.texts(css("[aria-label='Tone VIII'] .fit")) == ["1 line too short"]
}

test "a count skips the repeats, and finds the lines after them" {
  tab = open_with("R. Psalm 1\nR.\nR.\nPsalm 2 R.")
  expect tab.count(css(".flag")) == 10
  for count in ["2 lines are too short", "2 lines need spelling out"] {
    for line in [0, 3, 0] {
      tab.click(count)
      expect tab.is_focused(css("#syllable-{line}-0"))
    }
  }
}

test "a response that's typed out again has corrections of its own" {
  set_time_limit(120s)
  tab = open_with(
    "R. Lord, have mercy upon us.\nR.\nR. Christ, have mercy upon us.\nR.\nR. Lord, have mercy upon us."
  )
  expect tab.texts(css("[id$='-0'] .letters")) == ["Lord", "Lord", "Christ", "Christ", "Lord"]
  click_syllable(tab, 1, 1)
  expect tab.texts(css(":is(#syllable-0-1, #syllable-1-1).corrected")) == ["have", "have"]
  expect corrected(tab).size == 2
}

test "a digit in a response is warned of on every copy, and counted once" {
  tab = open_with("R. 1 The Lord is my shepherd\nR.")
  warning = "Spell out or remove the digits or & in this line."
  expect tab.texts(css(".flag")) == [warning, warning]
  expect tab.is_visible("1 line needs spelling out")

  tab.type(box, "R. \{1} The Lord is my shepherd\nR.")
  expect tab.count(css(".flag, .flag-count")) == 0 and tab.count(css(".line")) == 2
  expect tab.texts(css(".direction")) == ["1"]
    and tab.count(css(".line:first-child .direction")) == 1
}

const refuge = [
  `{Cantor, verses 1 & 2}`,
  `{Softly} 1 God is our refuge and strength,`,
  `{All *}`,
  `a very present help in trouble. {Selah}`,
].join("\n")

test "directions are shown and printed where they were typed, and aren't sung" {
  set_time_limit(120s)
  tab = open_with(refuge)
  for (layout, is_printing) in [
    ("Notes", false), ("Notes", true), ("Marks", false), ("Marks", true),
  ] {
    tab.click(layout)
    tab.set_printing(is_printing)
    expect tab.texts(css(".direction, .syllable, .line .sign")).join(" ")
      == "Cantor, verses 1 & 2 Softly God is our ref uge and strength, * All * a ve ry pres ent help in trou ble. Selah"
    tab.set_printing(false)
  }

  expect tab.texts(css(".line .direction")) == ["Softly", "Selah"]
  expect tab.count(css("button .direction, .flag")) == 0
  expect parts(tab) == "first second" and tab.texts(css(".verse-number")).join("") == "1"
  expect accented(tab) == ["strength", "trou"]

  tab.type(box, refuge[..refuge.size - 1])
  expect accented(tab) == ["strength", "Se"] and tab.count(css(".direction")) == 3
}

test "punctuation that a direction parts from its word is shown once, on the far side of it" {
  tab = open_with(`“{Softly}Be still {x}— and know {Selah}.” * {All}`)
  expect tab.texts(css(".line :is(.text, .sign)")).join(" ")
    == "“ Softly Be still x — and know Selah .” * All"
}

test "a cue with no response above it is warned of between its stanzas, on screen and on paper" {
  set_time_limit(120s)
  tab = open_with(
    "Praise the Lord, all you nations;\nglorify him, all you peoples. R.\nGreat is his love for us;\nhe is faithful for ever."
  )
  expect parts(tab) == "first second first second" and tab.count(css(".flag-count")) == 0
  for is_printing in [false, true] {
    tab.set_printing(is_printing)
    expect tab.texts(css(".lines > :nth-child(3) > *"))
      == ["R.", "There is no response above to repeat."]
    expect tab.texts(css(".cue")) == ["R."] and tab.has_text(css(".key"), "R. Response")
  }
}

test "a psalm that has only a direction and a cue shows them, and has nothing to sing" {
  tab = open_with(`{All} ℟`)
  expect tab.texts(css(".direction, .cue, .flag"))
    == ["All", "R.", "There is no response above to repeat."]
  expect tab.is_disabled("Listen") and tab.count(css(".blank")) == 0
}

test "the key explains R. only if it's used" {
  tab = open_with("R. O praise the Lord")
  expect tab.has_text(css(".key"), "R. Response, sung by all")
  tab.type(box, "O praise R. the Lord")
  expect not tab.has_text(css(".key"), "R.")
}

test "typing a direction into a corrected line changes none of its marks" {
  set_time_limit(120s)
  marks = css(".syllable[aria-pressed=true], .corrected, .accent, .lead_in, .turn, [data-move]")
  tab = open_with(`R. All you nations, praise him {Selah} R.`)
  click_syllable(tab, 1, 0)
  click_syllable(tab, 0, 5)
  before = tab.texts(marks)
  tab.press_in(box, "control+home")
  for key in ["right", "right", "right", "\{", "A", "l", "l", "}"] { tab.press(key) }
  expect tab.value(box) == `R. {All}All you nations, praise him {Selah} R.`
  expect tab.texts(marks) == before and corrected(tab) == ["All", "him", "All", "him"]
}

test "the help explains cues and directions" {
  tab = open_with("")
  tab.click("How the lines are read")
  for words in ["make it a response", "repeats the nearest response", `like {Cantor}`] {
    expect tab.has_text(css(".words-panel details"), words)
  }
}

const venite = """
  1 O come, let us sing unto the Lord : let us heartily rejoice in the strength of our salvation.
  2 Let us come before his presence with thanksgiving : and shew ourselves glad in him with psalms.
  3 For the Lord is a great God : and a great King above all gods.
  """

fn with_colon(tab: BrowserTab) -> List<Text> {
  tab.texts(css(".line .text")).filter(it => it.has(':'))
}

test "the Prayer Book's colon is shown and printed as a *, and stays in the box of words" {
  set_time_limit(120s)
  tab = open_with_pasted(venite)
  for (layout, is_printing) in [
    ("Notes", false), ("Notes", true), ("Marks", false), ("Marks", true),
  ] {
    tab.click(layout)
    tab.set_printing(is_printing)
    expect parts(tab) == "first second first second first second"
    expect tab.texts(css(".first_half .verse-number")) == ["1", "2", "3"]
    expect accented(tab) == ["Lord", "va", "giv", "psalms", "God", "gods"]
    expect tab.texts(css(".first_half .sign")) == ["*", "*", "*"] and with_colon(tab).is_empty()
    tab.set_printing(false)
  }

  expect tab.value(box) == venite
  tab.reload()
  expect tab.value(box) == venite
}

test "a colon parts a verse at a row's end too, and after a no-break space" {
  set_time_limit(120s)
  space = each(" ", "\u{a0}")
  words = "The Lord is my shepherd{space}:\ntherefore can I lack nothing.\nHe shall feed me in a green pasture{space}: and lead me forth beside the waters of comfort."
  tab = open_with_pasted(words)
  expect parts(tab) == "first second first second" and with_colon(tab).is_empty()
  expect accented(tab) == ["shep", "noth", "pas", "com"]
  expect tab.value(box) == words
}

test "a colon follows a flex as a * does" {
  tab = open_with_pasted(
    "Be ye sure that the Lord he is God; † it is he that hath made us : we are his people."
  )
  expect parts(tab) == "flex first second" and accented(tab) == ["God", "made", "peo"]
}

test "a colon that touches a word is shown, and parts nothing" {
  tab = open_with_pasted(
    "Be still, and know that I am God: I will be exalted\namong the heathen :I will be exalted in the earth."
  )
  expect parts(tab) == "first second" and accented(tab) == ["alt", "earth"]
  expect with_colon(tab) == ["God:", ":I"]
}

test "a colon parts a response and its repeat, whose short line is counted once" {
  tab = open_with_pasted("R. O give thanks unto the Lord : praise him. R.")
  expect parts(tab) == "first second first second" and tab.texts(css(".cue")) == ["R.", "R."]
  expect tab.texts(css(".too-short .text")) == ["praise", "him.", "praise", "him."]
  expect tab.count(css(".flag")) == 2 and tab.is_visible("1 line is too short")
}

test "a colon in a direction is plain text" {
  tab = open_with_pasted(`{Cantor : softly} The Lord is King : let the earth rejoice.`)
  expect parts(tab) == "first second" and accented(tab) == ["King", "joice"]
  expect tab.texts(css(".direction")) == ["Cantor : softly"]
}

test "the punctuation on each side of a colon stays with its own line" {
  tab = open_with_pasted("Who is the King of glory? : “It is the Lord.”")
  expect parts(tab) == "first second"
  expect tab.texts(css(".line :is(.text, .sign)")).join(" ")
    == "Who is the King of glo ry? * “It is the Lord.”"
}

test "changing each * to a colon changes no mark, flag or count, and keeps the corrections" {
  set_time_limit(120s)
  starred = "R. Praise 2 * praise him.\n1 O God, \{x} * \{y} my God * ; R.\n2 O praise him *\n3 all"
  shown = css(
    ".sheet, .line .sign, .direction, .accent, .lead_in, .turn, .corrected, [data-move], .flag-count"
  )
  tab = open_with_pasted(starred)
  click_syllable(tab, 3, 0)
  before = tab.texts(shown)
  tab.press_in(box, "control+a")
  tab.paste(box, starred.replace("*", ":"))
  expect tab.value(box) == starred.replace("*", ":")
  expect tab.texts(shown) == before and corrected(tab) == ["my"]
}

test "the help explains the colon, and its limit" {
  tab = open_with("")
  tab.click("How the lines are read")
  for words in ["A colon that stands alone is read as a *", "should touch its word"] {
    expect tab.has_text(css(".words-panel details"), words)
  }
}

test "a colon straight after a direction is shown, and parts nothing" {
  space = each("", " ")
  tab = open_with_pasted("Arise, O Lord{space}\{Selah}: for thou art my help\nand my salvation")
  expect parts(tab) == "first second" and accented(tab) == ["help", "va"]
  expect tab.texts(css(".first_half :is(.text, .sign)")).join(" ")
    == "A rise, O Lord Selah : for thou art my help *"
}

test "a colon with a space of its own parts the line after a direction" {
  tab = open_with_pasted(`The Lord is King {Selah} : let the earth rejoice.`)
  expect parts(tab) == "first second" and accented(tab) == ["King", "joice"]
  expect with_colon(tab).is_empty() and tab.texts(css(".direction")) == ["Selah"]
}

const lectionary = """
  1b be glad : and sing unto the Lord.
  2a Serve the Lord with gladness : and come before his presence with a song.
  3A fire goeth before him : and burneth up his enemies.
  """

test "a verse number's letter is shown with it, and isn't sung" {
  tab = open_with_pasted(lectionary)
  expect parts(tab) == "first second first second first second"
  expect tab.texts(css(".first_half .verse-number")) == ["1b", "2a", "3"]
  expect tab.texts(css(".first_half [id$='-0'] .letters")) == ["be", "Serve", "A"]
  expect not tab.has_text(css("main"), "Spell out") and tab.count(css(".flag-count")) == 0
}

test "the help explains lettered numbers, hyphens, replaced words and the keys that undo" {
  tab = open_with("")
  tab.click("How the lines are read")
  for words in [
    "“1b be glad”",
    "sal-va-tion",
    "straight after a direction",
    "same word beside it",
    "Ctrl+Z",
  ] {
    expect tab.has_text(css(".words-panel details"), words)
  }
}
