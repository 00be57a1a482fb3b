import test_tabs { css }
import ../helpers { accented, box, click_syllable, corrected, open_with, open_with_pasted, parts }

with test_tabs

const refuge = [
  `{Cantor, verses 1 & 2}`,
  `{Softly} 1 God is our refuge and strength,`,
  `{All *}`,
  `a very present help in trouble. {Selah}`,
].join("\n")

test "directions are shown and printed where they were typed, and aren't sung" {
  set_time_limit(120s)
  tab = open_with(refuge)
  for (layout, is_printing) in [
    ("Notes", false), ("Notes", true), ("Marks", false), ("Marks", true),
  ] {
    tab.click(layout)
    tab.set_printing(is_printing)
    expect tab.texts(css(".direction, .syllable, .line .sign")).join(" ")
      == "Cantor, verses 1 & 2 Softly God is our ref uge and strength, * All * a ve ry pres ent help in trou ble. Selah"
    tab.set_printing(false)
  }

  expect tab.texts(css(".line .direction")) == ["Softly", "Selah"]
  expect tab.count(css("button .direction, .flag")) == 0
  expect parts(tab) == "first second" and tab.texts(css(".verse-number")).join("") == "1"
  expect accented(tab) == ["strength", "trou"]

  tab.type(box, refuge[..refuge.size - 1])
  expect accented(tab) == ["strength", "Se"] and tab.count(css(".direction")) == 3
}

test "punctuation that a direction parts from its word is shown once, on the far side of it" {
  tab = open_with(`“{Softly}Be still {x}— and know {Selah}.” * {All}`)
  expect tab.texts(css(".line :is(.text, .sign)")).join(" ")
    == "“ Softly Be still x — and know Selah .” * All"
}

test "typing a direction into a corrected line changes none of its marks" {
  set_time_limit(120s)
  marks = css(".syllable[aria-pressed=true], .corrected, .accent, .lead_in, .turn, [data-move]")
  tab = open_with(`R. All you nations, praise him {Selah} R.`)
  click_syllable(tab, 1, 0)
  click_syllable(tab, 0, 5)
  before = tab.texts(marks)
  tab.press_in(box, "control+home")
  for key in ["right", "right", "right", "\{", "A", "l", "l", "}"] { tab.press(key) }
  expect tab.value(box) == `R. {All}All you nations, praise him {Selah} R.`
  expect tab.texts(marks) == before and corrected(tab) == ["All", "him", "All", "him"]
}

test "a response and a long direction fit a phone, and the paper" {
  set_time_limit(120s)
  long = "\{{"Slowly".repeat(12)} and then softly}"
  tab = open_with_pasted("R.\n{long}\nR. {long} I shall not want * {long}\nR.")
  tab.resize(360, 740)
  for layout in ["Marks", "Notes"] {
    tab.click(layout)
    expect tab.count(css(".direction")) == 3 and not tab.overflows_horizontally(css("html"))
  }

  tab.set_printing(true)
  expect not tab.overflows_horizontally(css("html"))
}
