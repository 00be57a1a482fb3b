import test_tabs { BrowserTab, css, role, wait }
import ./helpers {
  accented, box, click_syllable, corrected, lead_ins, open_with, open_with_pasted, stressed,
}

with test_tabs

test "a word is divided by hand wherever it appears, and can go back to the estimate" {
  tab = open_with("Blessed be God\nand blessed his name")
  tab.click("division")
  click_syllable(tab, 0, 1)
  expect tab.texts(css(".result")) == ["2 syllables: Bless-ed"]
    and tab.is_disabled("Use the estimate")
  tab.click("Break after Bless")
  expect tab.texts(css(".result")) == ["1 syllable: Blessed"]
  tab.click("Done")
  expect lead_ins(tab) == ["blessed", "his"] and corrected(tab).is_empty()

  click_syllable(tab, 1, 1)
  tab.click("Break after bles")
  expect tab.texts(css(".result")) == ["2 syllables: bles-sed"]
  tab.click("Use the estimate")
  tab.press("escape")
  expect lead_ins(tab) == ["ed", "his"] and not tab.is_visible(role(:dialog))
}

test "a click moves the ending, and a second puts it back" {
  tab = open_with("thy rod and thy staff they comfort me")
  click_syllable(tab, 0, 8)
  expect accented(tab) == ["me"] and lead_ins(tab) == ["com", "fort"] and corrected(tab) == ["me"]
  click_syllable(tab, 0, 8)
  expect accented(tab) == ["com"] and corrected(tab).is_empty()
}

test "corrections are counted, and clearing them can be undone" {
  tab = open_with("I shall not want")
  click_syllable(tab, 0, 1)
  click_syllable(tab, 0, 2)
  expect tab.is_visible("2 stresses corrected, shown in blue.")
  tab.click("Go back to the estimates")
  expect stressed(tab) == ["shall", "want"] and tab.count(css(".corrections")) == 0
  tab.click("Undo")
  expect stressed(tab) == ["not", "want"]
}

test "a correction follows its word when a verse is typed above it" {
  tab = open_with("I shall not want")
  click_syllable(tab, 0, 2)
  tab.type(box, "It is not so;\nand I shall not want.")
  expect tab.attribute(css(".corrected"), "id") == "syllable-1-3"
}

test "a verse that's pasted over another takes no correction, and Ctrl+Z brings it back" {
  set_time_limit(120s)
  tab = open_with_pasted("For thou art with me : thy rod and thy staff they comfort me.")
  click_syllable(tab, 0, 4)
  tab.press_in(box, "control+a")
  tab.paste(box, "Have mercy upon me : for I am weak.")
  expect corrected(tab).is_empty() and accented(tab) == ["on", "weak"]
  tab.press("control+z")
  expect tab.texts(css("#syllable-0-4.corrected.accent")) == ["me"] and corrected(tab).size == 1
  tab.press("control+shift+z")
  expect corrected(tab).is_empty() and accented(tab) == ["on", "weak"]
}

test "braces that are typed round a word leave the next word's correction" {
  set_time_limit(120s)
  tab = open_with_pasted(`Cantor Be thou my help : and I will thank thee {Selah}`)
  click_syllable(tab, 0, 2)
  tab.press_in(box, "control+home")
  for key in ["\{"] + List.filled(6, "right") + ["}"] { tab.press(key) }
  expect tab.texts(css(".direction")) == ["Cantor", "Selah"]
  expect corrected(tab) == ["Be"] and stressed(tab)[0] == "Be"
}

// Presses keys in the box of words, too far apart to be one step for Undo.
fn press_slowly(tab: BrowserTab, keys: [Str]) {
  tab.focus(box)
  for key in keys {
    wait(3s)
    tab.press(key)
  }
}

test "a correction that braces hide outlasts a reload" {
  set_time_limit(120s)
  tab = open_with_pasted("Be thou my help : and I will thank thee")
  click_syllable(tab, 0, 0)
  press_slowly(tab, ["control+home", "\{"].list() + List.filled(7, "right") + ["}"])
  tab.reload()
  expect tab.texts(css("[id^='syllable-0-'] .letters")) == ["my", "help"]
  expect corrected(tab).is_empty()
  press_slowly(tab, ["control+home", "delete"].list() + List.filled(7, "right") + ["delete"])
  expect corrected(tab) == ["Be"] and stressed(tab)[0] == "Be"
}

const jubilate = "Be ye sure that the Lord he is God : it is he that hath made us."

test "a correction comes back when words that Delete removed are typed again" {
  set_time_limit(120s)
  tab = open_with_pasted(jubilate)
  click_syllable(tab, 1, 6)
  expect accented(tab) == ["God", "us"]
  tab.press_in(box, "control+end")
  for key in List.filled(8, "left") + List.filled(8, "delete") { tab.press(key) }
  for key in ["m", "a", "d", "e", "space", "u", "s", "."] { tab.press(key) }
  expect tab.value(box) == jubilate and corrected(tab) == ["us"] and accented(tab) == ["God", "us"]
}

test "a correction comes back when words that Backspace removed are pasted again" {
  set_time_limit(120s)
  tab = open_with_pasted(jubilate)
  click_syllable(tab, 1, 5)
  expect accented(tab) == ["God", "that"]
  tab.press_in(box, "control+end")
  for _ in 0..8 { tab.press("backspace") }
  tab.paste(box, "made us.")
  expect tab.value(box) == jubilate and corrected(tab) == ["made"]
  expect accented(tab) == ["God", "that"]
}

test "the correction of a deleted word outlasts a reload" {
  set_time_limit(120s)
  tab = open_with_pasted(jubilate)
  click_syllable(tab, 1, 6)
  press_slowly(tab, ["control+end"].list() + List.filled(8, "backspace"))
  tab.reload()
  expect corrected(tab).is_empty()
  press_slowly(tab, ["control+end", "m", "a", "d", "e", "space", "u", "s", "."])
  expect tab.value(box) == jubilate and corrected(tab) == ["us"] and accented(tab) == ["God", "us"]
}

test "the page tells a word that's pasted over from one that's only pasted beside" {
  set_time_limit(120s)
  (end, pasted, kept) = each((0, "O deliver me.", 0), (3, "O de\u{ad}liver ", 1))
  tab = open_with_pasted("Thy rod and thy staff they comfort me.")
  click_syllable(tab, 0, 8)
  tab.press_in(box, "control+end")
  for _ in 0..end { tab.press("left") }
  tab.press("control+shift+home")
  tab.paste(box, pasted)
  expect tab.value(box) == "O deliver me." and corrected(tab).size == kept
}
