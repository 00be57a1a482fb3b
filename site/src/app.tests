import test_tabs { BrowserTab, css, open_tab, role }
import ./helpers {
  accented, box, click_syllable, corrected, heading, lead_ins, open_with, parts, turns,
}

with test_tabs

test "the page opens on a marked psalm" {
  tab = open_tab("/")
  expect tab.texts(css(".sheet h2")) == ["Psalm 23"]
  expect accented(tab).join(" ") == "shep want pas wa soul sake death e with com en o life e"
  expect tab.texts(css(".verse-number")).join("") == "123456"
  expect tab.count(css(".flag")) == 0
}

// The syllables that have a bar, those that have a lead-in note, and those that have an accent.
fn marks(tab: BrowserTab) -> List<Text> {
  [turns(tab), lead_ins(tab), accented(tab)].map(it => it.join(" "))
}

test "the example in README.md runs as it's shown" {
  tab = open_tab("/")
  tab.click("My psalms")
  tab.click(role(:menuitem, "New psalm"))
  tab.paste(
    box,
    "1 The Lord is my shepherd : I shall not want.\n2 For thou art with me : thy rod and thy staff they comfort me.",
  )
  expect heading(tab) == "Untitled psalm, Tone VIII" and parts(tab) == "first second first second"
  expect marks(tab) == ["shep shall with staff", "shall not staff they", "shep want with com"]
  click_syllable(tab, 3, 8)
  expect marks(tab) == ["shep shall with com", "shall not com fort", "shep want with me"]
  tab.click("Choose a tune")
  tab.click("Tone II")
  expect marks(tab) == ["shep not with fort", "not fort", "shep want with me"]
  expect corrected(tab) == ["me"]
}

test "every panel and layout fits a phone" {
  tab = open_with("Supercalifragilisticexpialidocious lovingkindnesses\nI shall not want")
  tab.resize(360, 740)
  for button in ["Words", "Choose a tune", "Shape the tune", "Notes"] {
    tab.click(button)
    expect not tab.overflows_horizontally(css("html"))
  }
}

test "random clicking and typing breaks nothing" {
  set_time_limit(120s)
  open_tab("/").run_random_steps(80)
}
