import test_tabs { css }
import ./helpers { accented, box, click_syllable, corrected, open_with, stressed, turns }

with test_tabs

test "another tune moves the marks, and is drawn at the top of the sheet" {
  tab = open_with("The Lord is my shepherd\nbeside the still waters")
  tab.click("Choose a tune")
  tab.click("Tone I")
  expect accented(tab) == ["Lord", "shep", "wa"] and turns(tab) == ["Lord", "the"]
  expect tab.texts(css(".tune[aria-pressed=true] .name")) == ["Tone I"]
  expect tab.attribute(css(".sheet .tune-staff"), "aria-label")
    == "Recite on A, then accented B♭, A, accented G, A. Recite on A, then G, F, accented G–A, G."

  // The G line is at 34 and the B line at 26.
  expect tab.count(css(".sheet .tune-staff ellipse")) == 9
    and tab.count(css(".sheet .tune-staff .flat")) == 1
  expect tab.count(css(".sheet .tune-staff .accent ellipse[cy='34']")) == 2
  expect tab.count(css(".sheet .tune-staff .accent ellipse[cy='26']")) == 1
}

test "no tune changes the words or loses a correction" {
  words = "Praise him\nthy rod and thy staff they comfort me"
  tab = open_with(words)
  click_syllable(tab, 1, 8)
  click_syllable(tab, 1, 1)
  syllables = tab.texts(css(".syllable"))
  tab.click("Choose a tune")
  for tune in tones.built_in {
    tab.click(tune.name)
    expect tab.texts(css(".syllable")) == syllables and corrected(tab) == ["rod", "me"]
    expect stressed(tab) == ["Praise", "staff", "com", "me"]
  }

  tab.click("Words")
  expect tab.value(box) == words
}

test "each tune says how many lines are too short for it" {
  tab = open_with("Praise him\nO praise him")
  tab.click("Choose a tune")
  expect tab.texts(css(".fit"))[..3] == ["1 line too short", "2 lines too short", "Fits every line"]
  tab.click("Tone I")
  expect tab.count(css(".flag")) == 2
}

test "every card's count is the number of flags that its tune brings" {
  tab = open_with("Praise him\nO praise him\nof the\nPraise the Lord\nfor his mercy endureth")
  tab.click("Choose a tune")
  promised = tab.texts(css(".fit"))
  for at, tune in tones.built_in {
    tab.click(tune.name)
    flags = tab.count(css(".flag"))
    if flags == 0 {
      expect promised[at] == "Fits every line" and tab.count(css(".short-lines")) == 0
    } else {
      expect promised[at] == "{flags.with_noun("line", "lines")} too short"
      expect tab.is_visible("{flags.with_noun("line is", "lines are")} too short")
    }
  }

  expect Set.of(promised).size > 2
}

test "the staves show each half's own reciting note, and the flat on every line" {
  tab = open_with("Praise the Lord\nO my soul")
  tab.click("Choose a tune")
  tab.click("Tonus peregrinus")

  // A reciting note's path begins 5 above its pitch, which is 30 for A and 34 for G.
  expect tab.count(css(".sheet .phrase:not(:last-child) .breve[d^='M7 25v']")) == 1
  expect tab.count(css(".sheet .phrase:last-child .breve[d^='M7 29v']")) == 1
  tab.click("Notes")
  expect tab.count(css(".line .flat")) == 2
  tab.click("Tone II")
  expect tab.count(css(".line .flat")) == 0
}

test "a flag speaks of its own half of the tune" {
  tab = open_with("O praise him\nO praise him")
  tab.click("Choose a tune")
  tab.click("Tone I")
  expect tab.texts(css(".flag")) == [
    "Too short: the tune needs 2 stresses, and this line has 1.",
    "Too short: the tune needs 2 syllables before “praise”, and this line has 1.",
  ]
}
