import test_tabs { css }
import ./helpers { open_with }

with test_tabs

test "the notes layout puts every syllable's notes on a staff, and is remembered" {
  tab = open_with("I shall not want")
  expect tab.count(css(".line ellipse")) == 0
  tab.click("Notes")

  // The notes are C, B, C and A slurred to G. Each step down the staff adds 4.
  heights =
    [0, 1, 2, 3].map(at => tab.attribute(css("#syllable-0-{at} ellipse[cx='7']"), "cy") else "")
  expect heights == ["22", "26", "22", "30"]
  expect tab.attribute(css("#syllable-0-3 ellipse[cx='18']"), "cy") == "34"
  expect tab.count(css(".line ellipse")) == 5 and tab.count(css(".line .slur")) == 1

  tab.type("Size of the text", "large")
  tab.reload()
  expect tab.attribute("Notes", "aria-pressed") == "true"
    and tab.count(css(".sheet.size-large")) == 1
}

test "the count of short lines leads to each in turn" {
  tab = open_with("Praise him\nPraise him\nPraise him\nO praise him")
  for line in [1, 3, 1] {
    tab.click("2 lines are too short")
    expect tab.is_focused(css("#syllable-{line}-0"))
  }
}

test "mending a short line doesn't make the count skip the next" {
  tab = open_with("Praise him\n\nPraise him\n\nPraise him")
  tab.click("3 lines are too short")
  tab.type("Words of the psalm", "O come and praise him\n\nPraise him\n\nPraise him")
  tab.click("2 lines are too short")
  expect tab.is_focused(css("#syllable-1-0"))
}

test "whichever lines are mended between presses, each press goes to the next that's still flagged" {
  set_time_limit(120s)
  (flawed, count) = ("Praise him", css(".short-lines"))
  presses = each(1..=3)
  tab = open_with("")
  for flags in 1..8 {
    tab.type("Words of the psalm", [flawed, flawed, flawed].join("\n\n"))
    tab.reload()
    for _ in 0..presses { tab.click(count) }
    left = [0, 1, 2].filter(line => (flags >> line) % 2 == 1)
    rows = [0, 1, 2].map(line => if left.has(line) { flawed } else { "O come and sing" })
    tab.type("Words of the psalm", rows.join("\n\n"))
    tab.click(count)
    next = left.first_where(line => line >= presses) else left[0]
    expect tab.is_focused(css("#syllable-{next}-0"))
  }
}

test "the key explains a flex only if there is one" {
  tab = open_with("Praise him\nPraise him\nPraise him")
  expect tab.has_text(css(".key"), "† Dip to A, and go on")
  tab.type("Words of the psalm", "Praise him")
  expect not tab.has_text(css(".key"), "†")
}

test "a printout has the sheet with its flags, and nothing else" {
  tab = open_with("O praise him")
  tab.set_storage_full(true)
  tab.type("Title", "Unsaved")
  others = [css(".top-bar"), css(".side"), css(".sheet-tools"), css(".storage-warning")]
  expect others.all(part => tab.is_visible(part))
  tab.set_printing(true)
  expect not others.any(part => tab.is_visible(part))
  expect tab.is_visible(css(".sheet")) and tab.is_visible(css(".flag"))
}
