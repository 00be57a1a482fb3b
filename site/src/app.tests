import test_tabs { css, open_tab }
import ./helpers { accented, open_with }

with test_tabs

test "the page opens on a marked psalm" {
  tab = open_tab("/")
  expect tab.texts(css(".sheet h2")) == ["Psalm 23"]
  expect accented(tab).join(" ") == "shep want pas wa soul sake death e with com en o life e"
  expect tab.texts(css(".verse-number")).join("") == "123456"
  expect tab.count(css(".flag")) == 0
}

test "every panel and layout fits a phone" {
  tab = open_with("Supercalifragilisticexpialidocious lovingkindnesses\nI shall not want")
  tab.resize(360, 740)
  for button in ["Words", "Choose a tune", "Shape the tune", "Notes"] {
    tab.click(button)
    expect not tab.overflows_horizontally(css("html"))
  }
}

test "random clicking and typing breaks nothing" {
  set_time_limit(120s)
  open_tab("/").run_random_steps(80)
}
