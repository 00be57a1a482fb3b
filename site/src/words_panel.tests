import test_tabs { css }
import ./helpers { open_with }

with test_tabs

test "the help explains cues and directions" {
  tab = open_with("")
  tab.click("How the lines are read")
  for words in ["make it a response", "repeats the nearest response", `like {Cantor}`] {
    expect tab.has_text(css(".words-panel details"), words)
  }
}

test "the help explains the colon, and its limit" {
  tab = open_with("")
  tab.click("How the lines are read")
  for words in ["A colon that stands alone is read as a *", "should touch its word"] {
    expect tab.has_text(css(".words-panel details"), words)
  }
}

test "the help explains lettered numbers, hyphens, replaced words and the keys that undo" {
  tab = open_with("")
  tab.click("How the lines are read")
  for words in [
    "“1b be glad”",
    "sal-va-tion",
    "straight after a direction",
    "same word beside it",
    "Ctrl+Z",
  ] {
    expect tab.has_text(css(".words-panel details"), words)
  }
}
