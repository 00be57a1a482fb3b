import test_tabs { BrowserTab, css }
import ./helpers { accented, click_syllable, corrected, lead_ins, open_with, turns }

with test_tabs

fn open_editor() -> BrowserTab {
  tab = open_with("The Lord is my shepherd\nI shall not want")
  tab.click("Shape the tune")
  tab
}

fn pitches(tab: BrowserTab) -> Text { tab.texts(css(".note .pitch")).join(" ") }

test "more lead-in notes and accents move the marks, and keep a correction" {
  tab = open_editor()
  click_syllable(tab, 1, 0)
  expect tab.is_disabled("Fewer accents, first half")
    and tab.is_disabled("Fewer lead-in notes, first half")
  tab.click("More accents, first half")
  tab.click("More lead-in notes, first half")
  tab.click("Fewer lead-in notes, second half")
  expect pitches(tab) == "C B D C D C C C A G" and tab.texts(css("output")) == ["1", "2", "1", "1"]
  expect accented(tab) == ["Lord", "shep", "want"] and lead_ins(tab) == ["The", "not"]
  expect turns(tab) == ["The", "want"] and corrected(tab) == ["I"]
  expect tab.texts(css(".tune-name")) == ["Tone VIII, altered"]
}

test "keys and buttons move the picked note, as far as the staff goes" {
  tab = open_editor()
  for _ in 0..4 { tab.press_in("First half, note 2, accent", "up") }
  expect pitches(tab) == "C F C C B C A G" and tab.is_disabled("Raise the note, first half")
  tab.click("Lower the note, first half")
  tab.click("B flat")
  expect pitches(tab) == "C E C C B♭ C A G"
}

test "a slur can be added, moved, and taken away while it's picked" {
  tab = open_editor()
  expect tab.is_disabled("Slur, second half")
  tab.focus("Second half, note 5, after")
  tab.click("Slur, second half")
  tab.press_in("Second half, note 5, slur", "down")
  expect pitches(tab) == "C D C C B C A G E"
    and tab.count(css("#syllable-1-3 [data-move=down]")) == 3
  tab.click("Slur, second half")
  expect tab.texts(css(".tune-name")) == ["Tone VIII"]
    and tab.texts(css(".second .current .pitch")) == ["G"]
}

test "a drag moves a note, ends when it's let go, and is undone in one step" {
  tab = open_editor()
  note = "First half, note 1, recite"
  tab.point_at(note, 10.0, 20.0)
  tab.pointer_down()
  tab.point_at(note, 10.0, 22.0)
  expect pitches(tab).starts_with("C ")
  tab.point_at(note, 10.0, 27.0)
  tab.point_at(note, 10.0, 41.0)
  tab.pointer_up()
  tab.point_at(note, 10.0, 60.0)
  expect pitches(tab).starts_with("G ")
  tab.click("Undo")
  expect pitches(tab).starts_with("C ")
}

test "a shaped tune is kept when another is tried, until it's discarded" {
  tab = open_editor()
  tab.click("More accents, second half")
  tab.type("Name of the tune", "Advent")
  tab.click("Choose a tune")
  expect tab.texts(css(".own .name")) == ["Advent"] and not tab.is_visible("Discard Advent")
  tab.click("Tone II")
  tab.click("Advent")
  expect accented(tab) == ["shep", "shall", "want"]
  tab.click("Tone II")
  tab.click("Discard Advent")
  tab.click(css("dialog button", text: "Discard"))
  expect tab.count(css(".own")) == 0
}

test "a drag that the browser interrupts lets go of its note" {
  tab = open_editor()
  note = "First half, note 1, recite"
  tab.point_at(note, 10.0, 20.0)
  tab.pointer_down()
  tab.point_at(note, 10.0, 27.0)
  tab.fire_event(note, "pointercancel")
  tab.point_at(note, 10.0, 60.0)
  expect pitches(tab).starts_with("B ")
}

test "the keyboard gets from a note to Slur without picking another on the way" {
  tab = open_editor()
  tab.focus("Second half, note 4, accent")
  tab.press("shift+tab")
  expect tab.is_focused("Slur, second half")
  tab.press("enter")
  expect pitches(tab) == "C D C C B C A G G"
}

// Slur stands for any button that acts on the picked note.
test "keys alone can pick any note, and reach its buttons with it still picked" {
  half = each("First", "Second")
  tab = open_editor()
  tab.click("Choose a tune")
  tab.click("Tone I")
  tab.click("Shape the tune")
  section = "[aria-label='{half} half']"
  (notes, before) = (tab.texts(css("{section} .note")), pitches(tab))
  tab.focus("Raise the note, {half.lower_ascii()} half")
  tab.press("tab")
  for at in 1..notes.size {
    tab.press("right")
    tab.press("shift+tab")
    expect tab.is_focused("Slur, {half.lower_ascii()} half")
    expect tab.texts(css("{section} .current")) == [notes[at]]
    tab.press("tab")
  }

  for _ in notes { tab.press("left") }
  expect tab.is_focused("{half} half, note 1, recite") and pitches(tab) == before
}
