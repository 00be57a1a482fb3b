import test_tabs { BrowserTab, css, open_blank_tab, open_tab, role, wait }
import ./helpers { box, click_syllable, corrected, heading, open_with }

with test_tabs

fn pick(tab: BrowserTab, item: Str) {
  tab.click("My psalms")
  tab.click(css("[role^=menuitem]", text: item))
}

fn listed(tab: BrowserTab) -> List<Text> {
  tab.click("My psalms")
  titles = tab.texts(role(:menuitemradio))
  tab.press("escape")
  titles
}

test "a new psalm is listed in order, and is still open and corrected after a reload" {
  tab = open_tab("/")
  tab.click("Choose a tune")
  pick(tab, "New psalm")
  expect tab.is_focused("Title") and tab.value(box) == ""
  tab.type("Title", "Psalm 51:1-4")
  tab.type(box, "Have mercy upon me")
  click_syllable(tab, 0, 5)
  tab.click("Choose a tune")
  tab.click("Tone II")
  tab.reload()
  expect heading(tab) == "Psalm 51:1-4, Tone II" and corrected(tab) == ["me"]
  expect listed(tab) == ["Psalm 23", "Psalm 51:1-4", "Psalm 100", "Psalm 121"]
}

test "the parts of a psalm are listed by their verses' numbers" {
  tab = open_tab("/")
  for title in [
    "Psalm 120", "Psalm 119:105-112", "Psalm 119:9-16", "Psalm 119:33-40", "Psalm 119",
  ] {
    pick(tab, "New psalm")
    tab.type("Title", title)
  }

  expect listed(tab).map(title => title.replace("Psalm ", ""))
    == ["23", "100", "119", "119:9-16", "119:33-40", "119:105-112", "120", "121"]
}

test "a copy starts with the corrections, and then goes its own way" {
  tab = open_tab("/")
  click_syllable(tab, 0, 3)
  pick(tab, "Make a copy")
  click_syllable(tab, 0, 2)
  expect heading(tab) == "Psalm 23 (copy), Tone VIII" and corrected(tab) == ["is", "my"]
  tab.click("My psalms")
  tab.click(role(:menuitemradio, "Psalm 23"))
  expect corrected(tab) == ["my"] and tab.is_disabled("Undo")
}

test "deleting asks first, and the last psalm gives way to a blank one" {
  tab = open_tab("/")
  pick(tab, "Delete this psalm")
  tab.click("Cancel")
  expect listed(tab).size == 3
  for _ in 0..3 {
    pick(tab, "Delete this psalm")
    tab.click("Delete")
  }

  expect listed(tab) == ["Untitled psalm"]
}

test "two tabs work on different psalms without losing either's work" {
  (first, second) = (open_tab("/"), open_tab("/"))
  pick(second, "Psalm 121")
  click_syllable(first, 0, 3)
  click_syllable(second, 0, 0)
  expect corrected(first) == ["my"] and corrected(second) == ["I"] and first.is_disabled("Undo")
  pick(first, "Psalm 121")
  expect corrected(first) == ["I"]
  pick(second, "Delete this psalm")
  second.click("Delete")
  expect heading(first) == "Psalm 23, Tone VIII" and corrected(first) == ["my"]
}

test "two tabs work on one psalm, and a tune from one keeps the other's corrections" {
  (first, second) = (open_tab("/"), open_tab("/"))
  first.click("Choose a tune")
  first.click("Tone II")
  click_syllable(second, 0, 3)
  first.click("Tone I")
  click_syllable(second, 0, 2)
  second.type("Title", "The Shepherd")
  expect first.is_disabled("Undo")
  first.click("Tone V")
  first.click("Undo")
  for tab in [first, second] {
    expect heading(tab) == "The Shepherd, Tone I" and corrected(tab) == ["is", "my"]
  }
}

// Has work done on the saved psalms elsewhere, which `tab` doesn't hear of.
fn behind_its_back(tab: BrowserTab, work: fn(BrowserTab)) {
  other = open_blank_tab(browser: "other")
  other.store(:local, "psalter", tab.stored(:local, "psalter"))
  other.visit("/")
  work(other)
  tab.store(:local, "psalter", other.stored(:local, "psalter"), is_heard: false)
}

test "undoing a tune keeps a correction from another tab that this one hasn't heard of" {
  tab = open_tab("/")
  tab.click("Choose a tune")
  tab.click("Tone II")
  behind_its_back(tab, other => click_syllable(other, 0, 3))
  tab.click("Undo")
  expect corrected(tab) == ["my"] and tab.is_disabled("Undo") and tab.is_disabled("Redo")
}

// Every way to change the open psalm.
type Control = title | words | stress | estimates | division | tune | tune_name | flat | undo | redo

// Makes one change, so a field gets just one key.
fn use(tab: BrowserTab, control: Control) {
  if control is :tune { tab.click("Choose a tune") }
  if control is :tune_name | :flat { tab.click("Shape the tune") }
  match control {
    :title => tab.type("Title", "E")
    :words => tab.type(box, "O")
    :stress => click_syllable(tab, 0, 1)
    :estimates => tab.click("Go back to the estimates")
    :division => {
      tab.click("division")
      click_syllable(tab, 0, 3)
      tab.click("Break after wa")
      tab.click("Done")
    }
    :tune => tab.click("Tone V")
    :tune_name => tab.type("Name of the tune", "A")
    :flat => tab.click("B flat")
    :undo => tab.click("Undo")
    :redo => tab.click("Redo")
  }
}

// Leaves a correction to clear, and a step each to undo and redo.
fn open_for_any_control() -> BrowserTab {
  tab = open_with("I shall not want")
  click_syllable(tab, 0, 0)
  click_syllable(tab, 0, 1)
  tab.click("Undo")
  tab
}

test "no control erases newer work on the psalm, and the tab catches up with it" {
  set_time_limit(120s)
  control = each(Control.all)
  tab = open_for_any_control()
  behind_its_back(tab, other => {
    other.type("Title", "The Shepherd")
    other.type(box, "I shall not want for ever")
    click_syllable(other, 0, 2)
    other.click("Shape the tune")
    other.click("More accents, first half")
  })

  newer = tab.stored(:local, "psalter")
  use(tab, control)
  expect tab.stored(:local, "psalter") == newer and tab.is_disabled("Undo")
  expect heading(tab) == "The Shepherd, Tone VIII, altered" and corrected(tab) == ["I", "not"]
}

test "newer work on another psalm stops no control, and is kept" {
  set_time_limit(120s)
  control = each(Control.all)
  tab = open_for_any_control()
  shown = tab.texts(css(".sheet, .corrections, .syllable"))
  behind_its_back(tab, other => {
    pick(other, "Psalm 121")
    click_syllable(other, 0, 0)
  })

  use(tab, control)
  tab.reload()
  expect tab.texts(css(".sheet, .corrections, .syllable")) != shown
  pick(tab, "Psalm 121")
  expect corrected(tab) == ["I"]
}

test "the page opens on damaged data, and works on when storage is full" {
  tab = open_tab("/")
  tab.store(:local, "psalter", `{"psalms":[],"next_id":0}`)
  tab.reload()
  tab.set_storage_full(true)
  click_syllable(tab, 0, 3)
  click_syllable(tab, 0, 2)
  expect corrected(tab) == ["is", "my"] and tab.is_visible(role(:alert))
}

test "psalms that can't be read aren't passed off as the samples" {
  tab = open_tab("/")
  expect not tab.is_visible(role(:alert))
  tab.store(:local, "psalter", "damaged")
  tab.reload()
  expect tab.is_visible(role(:alert)) and tab.has_text(role(:alert), "can’t be read")
  click_syllable(tab, 0, 3)
  expect tab.stored(:local, "psalter.unread") == "damaged"
}

test "a warning that saving has failed can't be dismissed while work goes unsaved" {
  tab = open_tab("/")
  tab.set_storage_full(true)
  click_syllable(tab, 0, 3)
  if tab.is_visible("Dismiss") { tab.click("Dismiss") }
  click_syllable(tab, 0, 2)
  expect tab.is_visible(role(:alert))
}

test "whatever the change, a warning shows for just as long as it's unsaved" {
  set_time_limit(120s)
  control = each(Control.all)
  tab = open_for_any_control()
  expect not tab.is_visible(role(:alert))
  tab.set_storage_full(true)
  use(tab, control)
  if tab.is_visible("Dismiss") { tab.click("Dismiss") }
  wait(1m)
  expect tab.is_visible(role(:alert))

  tab.set_storage_full(false)
  tab.click("stress")
  click_syllable(tab, 0, 0)
  expect not tab.is_visible(role(:alert))
  shown = tab.texts(css(".sheet, .corrected, .syllable"))
  tab.reload()
  expect tab.texts(css(".sheet, .corrected, .syllable")) == shown
}
