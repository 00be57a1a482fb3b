import test_tabs { BrowserTab, css, role, wait }
import ./helpers { box, open_with }

with test_tabs

fn sounding(tab: BrowserTab) -> List<Text> { tab.texts(css(".sounding .letters")) }

test "listening lights each syllable in turn, and ends by itself" {
  tab = open_with("Praise him\nO my soul")
  tab.click("Listen")
  var lit = List<Text>()
  for _ in 0..50 {
    for syllable in sounding(tab) {
      if lit.last() != syllable { lit.push(syllable) }
    }

    wait(100ms)
  }

  expect lit == ["Praise", "him", "O", "my", "soul"]
  expect tab.is_visible("Listen") and sounding(tab).is_empty()
}

test "one line can be played, and cuts short what was playing" {
  tab = open_with("Praise him\nO my soul")
  tab.click("Listen to line 2")
  expect sounding(tab) == ["O"]
  tab.click("Listen to line 1")
  expect sounding(tab) == ["Praise"]
  wait(2s)
  expect tab.is_visible("Listen")
}

test "playing ends at Stop, at another psalm, or when the words are gone" {
  tab = open_with("Praise him\nO my soul")
  tab.click("Listen")
  tab.click("Stop")
  expect sounding(tab).is_empty()
  tab.click("Listen")
  tab.click("My psalms")
  tab.click(role(:menuitemradio, "Psalm 100"))
  wait(500ms)
  tab.click("Listen")
  tab.type(box, "")
  wait(5s)
  expect tab.is_disabled("Listen")
}
