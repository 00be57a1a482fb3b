import test_tabs { BrowserTab, css }
import ../helpers { accented, box, click_syllable, corrected, open_with_pasted, parts }

with test_tabs

const venite = """
  1 O come, let us sing unto the Lord : let us heartily rejoice in the strength of our salvation.
  2 Let us come before his presence with thanksgiving : and shew ourselves glad in him with psalms.
  3 For the Lord is a great God : and a great King above all gods.
  """

fn with_colon(tab: BrowserTab) -> List<Text> {
  tab.texts(css(".line .text")).filter(it => it.has(':'))
}

test "the Prayer Book's colon is shown and printed as a *, and stays in the box of words" {
  set_time_limit(120s)
  tab = open_with_pasted(venite)
  for (layout, is_printing) in [
    ("Notes", false), ("Notes", true), ("Marks", false), ("Marks", true),
  ] {
    tab.click(layout)
    tab.set_printing(is_printing)
    expect parts(tab) == "first second first second first second"
    expect tab.texts(css(".first_half .verse-number")) == ["1", "2", "3"]
    expect accented(tab) == ["Lord", "va", "giv", "psalms", "God", "gods"]
    expect tab.texts(css(".first_half .sign")) == ["*", "*", "*"] and with_colon(tab).is_empty()
    tab.set_printing(false)
  }

  expect tab.value(box) == venite
  tab.reload()
  expect tab.value(box) == venite
}

test "a colon parts a verse at a row's end too, and after a no-break space" {
  set_time_limit(120s)
  space = each(" ", "\u{a0}")
  words = "The Lord is my shepherd{space}:\ntherefore can I lack nothing.\nHe shall feed me in a green pasture{space}: and lead me forth beside the waters of comfort."
  tab = open_with_pasted(words)
  expect parts(tab) == "first second first second" and with_colon(tab).is_empty()
  expect accented(tab) == ["shep", "noth", "pas", "com"]
  expect tab.value(box) == words
}

test "a line break in a verse's second half has that half's ending sung twice" {
  tab = open_with_pasted(
    "2 He shall feed me in a green pasture : and lead me\nforth beside the waters of comfort."
  )
  expect parts(tab) == "first second second" and accented(tab) == ["pas", "lead", "com"]
  expect tab.texts(css(".too-short .letters")) == ["and", "lead", "me"]
}

test "a colon follows a flex as a * does" {
  tab = open_with_pasted(
    "Be ye sure that the Lord he is God; † it is he that hath made us : we are his people."
  )
  expect parts(tab) == "flex first second" and accented(tab) == ["God", "made", "peo"]
}

test "a colon that touches a word is shown, and parts nothing" {
  tab = open_with_pasted(
    "Be still, and know that I am God: I will be exalted\namong the heathen :I will be exalted in the earth."
  )
  expect parts(tab) == "first second" and accented(tab) == ["alt", "earth"]
  expect with_colon(tab) == ["God:", ":I"]
}

test "a colon parts a response and its repeat, whose short line is counted once" {
  tab = open_with_pasted("R. O give thanks unto the Lord : praise him. R.")
  expect parts(tab) == "first second first second" and tab.texts(css(".cue")) == ["R.", "R."]
  expect tab.texts(css(".too-short .text")) == ["praise", "him.", "praise", "him."]
  expect tab.count(css(".flag")) == 2 and tab.is_visible("1 line is too short")
}

test "a colon in a direction is plain text" {
  tab = open_with_pasted(`{Cantor : softly} The Lord is King : let the earth rejoice.`)
  expect parts(tab) == "first second" and accented(tab) == ["King", "joice"]
  expect tab.texts(css(".direction")) == ["Cantor : softly"]
}

test "the punctuation on each side of a colon stays with its own line" {
  tab = open_with_pasted("Who is the King of glory? : “It is the Lord.”")
  expect parts(tab) == "first second"
  expect tab.texts(css(".line :is(.text, .sign)")).join(" ")
    == "Who is the King of glo ry? * “It is the Lord.”"
}

test "changing each * to a colon changes no mark, flag or count, and keeps the corrections" {
  set_time_limit(120s)
  starred = "R. Praise 2 * praise him.\n1 O God, \{x} * \{y} my God * ; R.\n2 O praise him *\n3 all"
  shown = css(
    ".sheet, .line .sign, .direction, .accent, .lead_in, .turn, .corrected, [data-move], .flag-count"
  )
  tab = open_with_pasted(starred)
  click_syllable(tab, 3, 0)
  before = tab.texts(shown)
  tab.press_in(box, "control+a")
  tab.paste(box, starred.replace("*", ":"))
  expect tab.value(box) == starred.replace("*", ":")
  expect tab.texts(shown) == before and corrected(tab) == ["my"]
}

test "a colon straight after a direction is shown, and parts nothing" {
  space = each("", " ")
  tab = open_with_pasted("Arise, O Lord{space}\{Selah}: for thou art my help\nand my salvation")
  expect parts(tab) == "first second" and accented(tab) == ["help", "va"]
  expect tab.texts(css(".first_half :is(.text, .sign)")).join(" ")
    == "A rise, O Lord Selah : for thou art my help *"
}

test "a colon with a space of its own parts the line after a direction" {
  tab = open_with_pasted(`The Lord is King {Selah} : let the earth rejoice.`)
  expect parts(tab) == "first second" and accented(tab) == ["King", "joice"]
  expect with_colon(tab).is_empty() and tab.texts(css(".direction")) == ["Selah"]
}
