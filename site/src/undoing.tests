import test_tabs { BrowserTab, css, open_tab, wait }
import ./helpers { accented, box, click_syllable, corrected, heading, open_with, open_with_pasted }

with test_tabs

test "undo takes back a tune, a click and a burst of typing, one at a time" {
  tab = open_with("O")
  wait(2s)
  tab.type(box, "O pra")
  tab.type(box, "O praise him")
  click_syllable(tab, 0, 2)
  tab.click("Choose a tune")
  tab.click("Tone II")
  tab.click("Tone II")
  tab.click("Undo")
  expect heading(tab) == "Psalm 23, Tone VIII" and corrected(tab) == ["him"]
  tab.press_in(css("#syllable-0-0"), "control+z")
  expect corrected(tab).is_empty() and tab.count(css(".syllable")) == 3
  tab.click("Undo")
  expect tab.texts(css(".syllable")) == ["O"]
  tab.click("Redo")
  tab.click("Redo")
  expect corrected(tab) == ["him"]
}

type Pick = Int where 0 <= it < 3
type Step = flip(Pick) | choose(Pick) | toggle_flat | undo | redo | reload

// All that the steps can change. `flips` says which of the line's first syllables are corrected.
data Model { tone: Pick = 0, is_altered: Bool = false, flips: List<Bool> = [false, false, false] }

// Undo and Redo put back a whole psalm, so no claim stops them from losing a correction.
fn expect_as_modeled(steps: [Step]) {
  (words, names) = (["I", "shall", "not"], ["Tone VIII", "Tone II", "Tone V"])
  tab = open_with("I shall not want")
  tab.reload()
  var now = Model {}, past = List<Model>(), future = List<Model>()
  for step in steps {
    before = copy now
    match step {
      :flip(at) => {
        click_syllable(tab, 0, at)
        now.flips[at] = not now.flips[at]
      }
      :choose(tone) => {
        tab.click("Choose a tune")
        tab.click(names[tone])
        now = Model { ..now, tone, is_altered: false }
      }
      :toggle_flat => {
        tab.click("Shape the tune")
        tab.click("B flat")
        now.is_altered = not now.is_altered
      }
      :undo => {
        tab.press_in(css("#syllable-0-3"), "control+z")
        if past.pop() is some(earlier) { future.push(replace(edit now, earlier)) }
      }
      :redo => {
        tab.press_in(css("#syllable-0-3"), "control+shift+z")
        if future.pop() is some(later) { past.push(replace(edit now, later)) }
      }
      :reload => {
        tab.reload()
        past.clear()
        future.clear()
      }
    }

    if step is not :undo | :redo and now != before {
      past.push(before)
      future.clear()
    }

    expect heading(tab)
      == "Psalm 23, {names[now.tone]}{if now.is_altered { ", altered" } else { "" }}"
    expect tab.texts(css(".letters")) == ["I", "shall", "not", "want"]
    expect corrected(tab) == [0, 1, 2].filter(at => now.flips[at]).map(at => Text(words[at]))
    expect tab.is_disabled("Undo") == past.is_empty()
      and tab.is_disabled("Redo") == future.is_empty()
  }
}

test "undoing and redoing a tune keeps the corrections" {
  expect_as_modeled([
    :flip(0), :choose(1), :flip(2), :toggle_flat, :undo, :undo, :undo, :redo, :redo, :redo, :reload,
  ])
}

// Opening a tab is slow, so these are five long sessions, which between them have every run of
// three kinds of step.
test "tunes, corrections and undo agree with a plain model" {
  set_time_limit(240s)
  first = each(0..5)
  var steps = List<Step>()
  for pair in 0..25 {
    for kind in [first, pair / 5, pair % 5] {
      pick: Pick = (pair + steps.size / 2) % 3
      steps.push([Step.flip(pick), :choose(pick), :toggle_flat, :undo, :redo][kind])
    }

    if pair == 12 { steps.push(:reload) }
  }

  expect_as_modeled(steps)
}

test "Ctrl+Z in a field, after the Undo button, doesn't bring deleted words back twice" {
  set_time_limit(120s)
  tab = open_tab("/")
  words = tab.value(box)
  tab.press_in(box, "control+end")
  tab.press(each("shift+home", "control+a"))
  tab.press("backspace")
  expect tab.count(css(".line")) < 14
  tab.click("Undo")
  for field in [box, "Title"] {
    tab.press_in(field, "control+z")
    expect tab.value(box) == words and tab.count(css(".line")) == 14
  }

  tab.reload()
  expect tab.value(box) == words and tab.count(css(".line")) == 14
}

// All that typing and clicking can change.
fn work_shown(tab: BrowserTab) -> (Text, Text, List<Text>) {
  tab.click("Words")
  (heading(tab), tab.value(box), corrected(tab))
}

// Gives the focus to a field, whichever panel it's in.
fn go_to(tab: BrowserTab, field: Str) {
  tab.click(if field == "Name of the tune" { "Shape the tune" } else { "Words" })
  tab.focus(field)
}

test "by any key in any field, or by button, Undo and Redo go through just the work that she had" {
  set_time_limit(240s)
  field = each(box, "Title", "Name of the tune")
  tab = open_with("with me, with me")
  tab.reload()
  var had = [work_shown(tab)].list()
  for (edited, key) in [(box, "backspace"), ("Title", "a"), (box, "y"), ("Name of the tune", "b")] {
    click_syllable(tab, 0, had.size % 3)
    had.push(work_shown(tab))
    go_to(tab, edited)
    tab.press("control+end")
    tab.press(key)
    had.push(work_shown(tab))
  }

  var at = had.size - 1
  back = ["Undo", "control+z", "control+z", "Undo", "control+z"].list()
  forward = ["control+shift+z", "Redo", "control+y", "Redo", "control+shift+z"].list()
  for way in back + forward[..3] + back + back + forward + forward {
    go_to(tab, field)
    if way.starts_with("control") { tab.press(way) } else if tab.is_enabled(way) { tab.click(way) }
    at = (at + if back.has(way) { -1 } else { 1 }).clamp(0, had.size - 1)
    expect (way, work_shown(tab)) == (way, had[at])
  }
}

test "Ctrl+Z and Ctrl+Shift+Z leave the cursor by the words that changed, even in a refrain" {
  set_time_limit(120s)
  row = "his mercy’s for ever\n"
  is_redone = each(false, true)
  tab = open_with_pasted("O {row}{row}{row}")
  wait(2s)
  for key in ["control+home", "down", "shift+down", "backspace", "control+end", "control+z"] {
    tab.press(key)
  }

  if is_redone { tab.press("control+shift+z") }
  tab.press("X")
  expect tab.value(box) == if is_redone { "O {row}X{row}" } else { "O {row}{row}X{row}" }
}

test "Ctrl+Z in the title moves the cursor only if the title changes, and leaves the focus there" {
  set_time_limit(120s)
  tab = open_with("O praise him")
  tab.press_in("Title", "home")
  for key in ["right", "control+z", "X"] { tab.press(key) }
  expect tab.value("Title") == "PXsalm 23" and tab.count(css(".line")) == 14
  for key in ["end", "control+z", "Y"] { tab.press(key) }
  expect tab.value("Title") == "PYsalm 23"
}

test "keys in the tune's name undo and redo its typing, and then a click" {
  set_time_limit(120s)
  name = "Name of the tune"
  tab = open_with_pasted("thy rod and thy staff they comfort me")
  click_syllable(tab, 0, 8)
  go_to(tab, name)
  for key in ["end", "space", "G", "control+z"] { tab.press(key) }
  expect tab.value(name) == "Tone VIII" and corrected(tab) == ["me"]
  tab.press("control+z")
  expect corrected(tab).is_empty() and accented(tab) == ["com"]
  for _ in 0..2 { tab.press("control+y") }
  expect tab.value(name) == "Tone VIII G" and corrected(tab) == ["me"] and accented(tab) == ["me"]
}
