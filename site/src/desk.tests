import test_tabs { BrowserTab, css, open_blank_tab, open_tab, role, wait }
import ./helpers { box, click_syllable, corrected, open_with, open_with_pasted }

with test_tabs

fn pick(tab: BrowserTab, item: Str) {
  tab.click("My psalms")
  tab.click(css("[role^=menuitem]", text: item))
}

fn listed(tab: BrowserTab) -> List<Text> {
  tab.click("My psalms")
  titles = tab.texts(role(:menuitemradio))
  tab.press("escape")
  titles
}

fn heading(tab: BrowserTab) -> Text { tab.texts(css(".sheet header :is(h2, p)")).join(", ") }

test "a new psalm is listed in order, and is still open and corrected after a reload" {
  tab = open_tab("/")
  tab.click("Choose a tune")
  pick(tab, "New psalm")
  expect tab.is_focused("Title") and tab.value(box) == ""
  tab.type("Title", "Psalm 51:1-4")
  tab.type(box, "Have mercy upon me")
  click_syllable(tab, 0, 5)
  tab.click("Choose a tune")
  tab.click("Tone II")
  tab.reload()
  expect heading(tab) == "Psalm 51:1-4, Tone II" and corrected(tab) == ["me"]
  expect listed(tab) == ["Psalm 23", "Psalm 51:1-4", "Psalm 100", "Psalm 121"]
}

test "the parts of a psalm are listed by their verses' numbers" {
  tab = open_tab("/")
  for title in [
    "Psalm 120", "Psalm 119:105-112", "Psalm 119:9-16", "Psalm 119:33-40", "Psalm 119",
  ] {
    pick(tab, "New psalm")
    tab.type("Title", title)
  }

  expect listed(tab).map(title => title.replace("Psalm ", ""))
    == ["23", "100", "119", "119:9-16", "119:33-40", "119:105-112", "120", "121"]
}

test "a copy starts with the corrections, and then goes its own way" {
  tab = open_tab("/")
  click_syllable(tab, 0, 3)
  pick(tab, "Make a copy")
  click_syllable(tab, 0, 2)
  expect heading(tab) == "Psalm 23 (copy), Tone VIII" and corrected(tab) == ["is", "my"]
  tab.click("My psalms")
  tab.click(role(:menuitemradio, "Psalm 23"))
  expect corrected(tab) == ["my"] and tab.is_disabled("Undo")
}

test "deleting asks first, and the last psalm gives way to a blank one" {
  tab = open_tab("/")
  pick(tab, "Delete this psalm")
  tab.click("Cancel")
  expect listed(tab).size == 3
  for _ in 0..3 {
    pick(tab, "Delete this psalm")
    tab.click("Delete")
  }

  expect listed(tab) == ["Untitled psalm"]
}

test "undo takes back a tune, a click and a burst of typing, one at a time" {
  tab = open_with("O")
  wait(2s)
  tab.type(box, "O pra")
  tab.type(box, "O praise him")
  click_syllable(tab, 0, 2)
  tab.click("Choose a tune")
  tab.click("Tone II")
  tab.click("Tone II")
  tab.click("Undo")
  expect heading(tab) == "Psalm 23, Tone VIII" and corrected(tab) == ["him"]
  tab.press_in(css("#syllable-0-0"), "control+z")
  expect corrected(tab).is_empty() and tab.count(css(".syllable")) == 3
  tab.click("Undo")
  expect tab.texts(css(".syllable")) == ["O"]
  tab.click("Redo")
  tab.click("Redo")
  expect corrected(tab) == ["him"]
}

test "two tabs work on different psalms without losing either's work" {
  (first, second) = (open_tab("/"), open_tab("/"))
  pick(second, "Psalm 121")
  click_syllable(first, 0, 3)
  click_syllable(second, 0, 0)
  expect corrected(first) == ["my"] and corrected(second) == ["I"] and first.is_disabled("Undo")
  pick(first, "Psalm 121")
  expect corrected(first) == ["I"]
  pick(second, "Delete this psalm")
  second.click("Delete")
  expect heading(first) == "Psalm 23, Tone VIII" and corrected(first) == ["my"]
}

test "two tabs work on one psalm, and a tune from one keeps the other's corrections" {
  (first, second) = (open_tab("/"), open_tab("/"))
  first.click("Choose a tune")
  first.click("Tone II")
  click_syllable(second, 0, 3)
  first.click("Tone I")
  click_syllable(second, 0, 2)
  second.type("Title", "The Shepherd")
  expect first.is_disabled("Undo")
  first.click("Tone V")
  first.click("Undo")
  for tab in [first, second] {
    expect heading(tab) == "The Shepherd, Tone I" and corrected(tab) == ["is", "my"]
  }
}

// Has work done on the saved psalms elsewhere, which `tab` doesn't hear of.
fn behind_its_back(tab: BrowserTab, work: fn(BrowserTab)) {
  other = open_blank_tab(browser: "other")
  other.store(:local, "psalter", tab.stored(:local, "psalter"))
  other.visit("/")
  work(other)
  tab.store(:local, "psalter", other.stored(:local, "psalter"), is_heard: false)
}

test "undoing a tune keeps a correction from another tab that this one hasn't heard of" {
  tab = open_tab("/")
  tab.click("Choose a tune")
  tab.click("Tone II")
  behind_its_back(tab, other => click_syllable(other, 0, 3))
  tab.click("Undo")
  expect corrected(tab) == ["my"] and tab.is_disabled("Undo") and tab.is_disabled("Redo")
}

// Every way to change the open psalm.
type Control = title | words | stress | estimates | division | tune | tune_name | flat | undo | redo

// Makes one change, so a field gets just one key.
fn use(tab: BrowserTab, control: Control) {
  if control is :tune { tab.click("Choose a tune") }
  if control is :tune_name | :flat { tab.click("Shape the tune") }
  match control {
    :title => tab.type("Title", "E")
    :words => tab.type(box, "O")
    :stress => click_syllable(tab, 0, 1)
    :estimates => tab.click("Go back to the estimates")
    :division => {
      tab.click("division")
      click_syllable(tab, 0, 3)
      tab.click("Break after wa")
      tab.click("Done")
    }
    :tune => tab.click("Tone V")
    :tune_name => tab.type("Name of the tune", "A")
    :flat => tab.click("B flat")
    :undo => tab.click("Undo")
    :redo => tab.click("Redo")
  }
}

// Leaves a correction to clear, and a step each to undo and redo.
fn open_for_any_control() -> BrowserTab {
  tab = open_with("I shall not want")
  click_syllable(tab, 0, 0)
  click_syllable(tab, 0, 1)
  tab.click("Undo")
  tab
}

test "no control erases newer work on the psalm, and the tab catches up with it" {
  set_time_limit(120s)
  control = each(Control.all)
  tab = open_for_any_control()
  behind_its_back(tab, other => {
    other.type("Title", "The Shepherd")
    other.type(box, "I shall not want for ever")
    click_syllable(other, 0, 2)
    other.click("Shape the tune")
    other.click("More accents, first half")
  })

  newer = tab.stored(:local, "psalter")
  use(tab, control)
  expect tab.stored(:local, "psalter") == newer and tab.is_disabled("Undo")
  expect heading(tab) == "The Shepherd, Tone VIII, altered" and corrected(tab) == ["I", "not"]
}

test "newer work on another psalm stops no control, and is kept" {
  set_time_limit(120s)
  control = each(Control.all)
  tab = open_for_any_control()
  shown = tab.texts(css(".sheet, .corrections, .syllable"))
  behind_its_back(tab, other => {
    pick(other, "Psalm 121")
    click_syllable(other, 0, 0)
  })

  use(tab, control)
  tab.reload()
  expect tab.texts(css(".sheet, .corrections, .syllable")) != shown
  pick(tab, "Psalm 121")
  expect corrected(tab) == ["I"]
}

fn open_saved(psalter: Str) -> BrowserTab {
  tab = open_blank_tab()
  tab.store(:local, "psalter", psalter)
  tab.visit("/")
  tab
}

// Checks an old psalm as it first opens, and then after each of two saves in today's form.
fn expect_at_each_opening(psalter: Str, check: fn(BrowserTab)) {
  tab = open_saved(psalter)
  for title in ["A", "B", "C"] {
    check(tab)
    tab.type("Title", title)
    tab.reload()
  }
}

// The page saved this before it read verse numbers, punctuation after a sign or a sounded 's.
const saved_earlier = `{"psalms":[[1,{"title":"Psalm 119:9-16","lyrics":{"text":"1 Sing of the prince's*; and the judge’s\nEnoch's 1000 sons & Jesse's\n2 the church's one hope *;\n;\nand Moses's law","divisions":{"judge's":[0,3],"enoch's":[0]},"corrections":[{"spot":{"line":0,"word":3},"letter":2,"is_stressed":false},{"spot":{"line":1,"word":1},"letter":2,"is_stressed":true},{"spot":{"line":2,"word":3},"letter":4,"is_stressed":true},{"spot":{"line":3,"word":2},"letter":0,"is_stressed":true},{"spot":{"line":4,"word":1},"letter":3,"is_stressed":true},{"spot":{"line":1,"word":2},"letter":4,"is_stressed":true}],"waiting":[]},"tune":{"name":"Tone V","first_half":{"reciting":7,"lead_ins":[],"accents":[{"note":{"pitch":8},"following":{"pitch":7}}]},"second_half":{"reciting":7,"lead_ins":[],"accents":[{"note":{"pitch":8},"following":{"pitch":6}},{"note":{"pitch":7},"following":{"pitch":5}}]},"has_b_flat":false}}]],"next_id":3,"spare_tunes":[]}`

test "a psalm that an earlier version saved has all its words, divisions and corrections" {
  tab = open_saved(saved_earlier)
  expect heading(tab) == "Psalm 119:9-16, Tone V" and not tab.is_visible(role(:alert))
  expect tab.texts(css(".letters")).join("")
    == "Singoftheprince'sandthejudge’sEnoch's1000sonsJesse'sthechurch'sonehopeandMoses'slaw"
  expect tab.texts(css("[id^='syllable-1-'] .letters")) == ["and", "the", "jud", "ge’s"]
  expect tab.texts(css("#syllable-2-0 .letters")) == ["Enoch's"]

  // A correction stays with its vowel, whether or not the estimate parts an 's from it.
  expect corrected(tab).map(it => it.replace("'s", ""))
    == ["prince", "the", "ge’s", "se", "one", "ses"]
  expect tab.texts(css(".corrected[aria-pressed=false] .letters")).map(it => it.replace("'s", ""))
    == ["prince"]
}

// The page saved this while "R." was still a word, with "my" and "are" corrected.
const saved_with_cues = `{"psalms":[[0,{"title":"Psalm 23","lyrics":{"text":"R. The Lord is my shepherd\nR.\nFresh and green are the pastures\nwhere he gives me repose.","divisions":{},"corrections":[{"spot":{"line":0,"word":4},"letter":1,"is_stressed":true},{"spot":{"line":2,"word":3},"letter":0,"is_stressed":true}],"waiting":[]},"tune":{"name":"Tone VIII","first_half":{"reciting":7,"lead_ins":[],"accents":[{"note":{"pitch":8},"following":{"pitch":7}}]},"second_half":{"reciting":7,"lead_ins":[{"pitch":6},{"pitch":7}],"accents":[{"note":{"pitch":5},"following":{"pitch":4}}]},"has_b_flat":false}}]],"next_id":3,"spare_tunes":[]}`

test "a psalm that was saved with its cues sung keeps its corrections, however often it's saved again" {
  set_time_limit(120s)
  expect_at_each_opening(saved_with_cues, tab => {
    expect tab.count(css(".line")) == 4 and corrected(tab) == ["my", "my", "are"]
    expect tab.count(
      css(":is(#syllable-0-3, #syllable-1-3, #syllable-2-3).corrected[aria-pressed=true]")
    ) == 3
    expect tab.is_visible("2 stresses corrected, shown in blue.")
  })
}

// The page saved this while a colon was punctuation, with "my", "can", "He" and "me" corrected.
const saved_with_colons = `{"psalms":[[0,{"title":"Psalm 23","lyrics":{"stet_version":2,"text":"1 The Lord is my shepherd : therefore can I lack nothing.\n2 He shall feed me in a green pasture : and lead me forth.","divisions":{},"corrections":[{"spot":{"line":0,"word":3},"letter":1,"is_stressed":true},{"spot":{"line":0,"word":6},"letter":1,"is_stressed":false},{"spot":{"line":1,"word":0},"letter":1,"is_stressed":true},{"spot":{"line":1,"word":10},"letter":1,"is_stressed":true}],"waiting":[]},"tune":{"name":"Tone VIII","first_half":{"reciting":7,"lead_ins":[],"accents":[{"note":{"pitch":8},"following":{"pitch":7}}]},"second_half":{"reciting":7,"lead_ins":[{"pitch":6},{"pitch":7}],"accents":[{"note":{"pitch":5},"following":{"pitch":4}}]},"has_b_flat":false}}]],"next_id":3,"spare_tunes":[]}`

test "a psalm that was saved with colons opens parted at them, with its corrections where they were" {
  set_time_limit(120s)
  expect_at_each_opening(saved_with_colons, tab => {
    expect tab.count(css(".line")) == 4 and corrected(tab) == ["my", "can", "He", "me"]
    expect tab.texts(css(".corrected[aria-pressed=false] .letters")) == ["can"]
    expect tab.texts(css("#syllable-3-2.corrected .letters")) == ["me"]
    expect tab.value(box).count(" : ") == 2
  })
}

// The page saved this while the letter of "2a" was sung, with "Serve" corrected.
const saved_with_letters = `{"psalms":[[0,{"title":"Psalm 23","lyrics":{"stet_version":3,"text":"1b be glad : and sing unto the Lord.\n2a Serve the Lord with gladness : and come before his presence with a song.\n3A fire goeth before him : and burneth up his enemies.","divisions":{},"corrections":[{"spot":{"line":2,"word":1},"letter":1,"is_stressed":false}],"waiting":[]},"tune":{"name":"Tone VIII","first_half":{"reciting":7,"lead_ins":[],"accents":[{"note":{"pitch":8},"following":{"pitch":7}}]},"second_half":{"reciting":7,"lead_ins":[{"pitch":6},{"pitch":7}],"accents":[{"note":{"pitch":5},"following":{"pitch":4}}]},"has_b_flat":false}}]],"next_id":3,"spare_tunes":[]}`

test "a psalm that was saved with its numbers' letters sung has its correction on the same word" {
  set_time_limit(120s)
  expect_at_each_opening(saved_with_letters, tab => {
    expect tab.texts(css("#syllable-2-0.corrected")) == ["Serve"] and corrected(tab).size == 1
  })
}

test "the page opens on damaged data, and works on when storage is full" {
  tab = open_tab("/")
  tab.store(:local, "psalter", `{"psalms":[],"next_id":0}`)
  tab.reload()
  tab.set_storage_full(true)
  click_syllable(tab, 0, 3)
  click_syllable(tab, 0, 2)
  expect corrected(tab) == ["is", "my"] and tab.is_visible(role(:alert))
}

test "psalms that can't be read aren't passed off as the samples" {
  tab = open_tab("/")
  expect not tab.is_visible(role(:alert))
  tab.store(:local, "psalter", "damaged")
  tab.reload()
  expect tab.is_visible(role(:alert)) and tab.has_text(role(:alert), "can’t be read")
  click_syllable(tab, 0, 3)
  expect tab.stored(:local, "psalter.unread") == "damaged"
}

test "a warning that saving has failed can't be dismissed while work goes unsaved" {
  tab = open_tab("/")
  tab.set_storage_full(true)
  click_syllable(tab, 0, 3)
  if tab.is_visible("Dismiss") { tab.click("Dismiss") }
  click_syllable(tab, 0, 2)
  expect tab.is_visible(role(:alert))
}

test "whatever the change, a warning shows for just as long as it's unsaved" {
  set_time_limit(120s)
  control = each(Control.all)
  tab = open_for_any_control()
  expect not tab.is_visible(role(:alert))
  tab.set_storage_full(true)
  use(tab, control)
  if tab.is_visible("Dismiss") { tab.click("Dismiss") }
  wait(1m)
  expect tab.is_visible(role(:alert))

  tab.set_storage_full(false)
  tab.click("stress")
  click_syllable(tab, 0, 0)
  expect not tab.is_visible(role(:alert))
  shown = tab.texts(css(".sheet, .corrected, .syllable"))
  tab.reload()
  expect tab.texts(css(".sheet, .corrected, .syllable")) == shown
}

type Pick = Int where 0 <= it < 3
type Step = flip(Pick) | choose(Pick) | toggle_flat | undo | redo | reload

// All that the steps can change. `flips` says which of the line's first syllables are corrected.
data Model { tone: Pick = 0, is_altered: Bool = false, flips: List<Bool> = [false, false, false] }

// Undo and Redo put back a whole psalm, so no claim stops them from losing a correction.
fn expect_as_modeled(steps: [Step]) {
  (words, names) = (["I", "shall", "not"], ["Tone VIII", "Tone II", "Tone V"])
  tab = open_with("I shall not want")
  tab.reload()
  var now = Model {}, past = List<Model>(), future = List<Model>()
  for step in steps {
    before = copy now
    match step {
      :flip(at) => {
        click_syllable(tab, 0, at)
        now.flips[at] = not now.flips[at]
      }
      :choose(tone) => {
        tab.click("Choose a tune")
        tab.click(names[tone])
        now = Model { ..now, tone, is_altered: false }
      }
      :toggle_flat => {
        tab.click("Shape the tune")
        tab.click("B flat")
        now.is_altered = not now.is_altered
      }
      :undo => {
        tab.press_in(css("#syllable-0-3"), "control+z")
        if past.pop() is some(earlier) { future.push(replace(edit now, earlier)) }
      }
      :redo => {
        tab.press_in(css("#syllable-0-3"), "control+shift+z")
        if future.pop() is some(later) { past.push(replace(edit now, later)) }
      }
      :reload => {
        tab.reload()
        past.clear()
        future.clear()
      }
    }

    if step is not :undo | :redo and now != before {
      past.push(before)
      future.clear()
    }

    expect heading(tab)
      == "Psalm 23, {names[now.tone]}{if now.is_altered { ", altered" } else { "" }}"
    expect tab.texts(css(".letters")) == ["I", "shall", "not", "want"]
    expect corrected(tab) == [0, 1, 2].filter(at => now.flips[at]).map(at => Text(words[at]))
    expect tab.is_disabled("Undo") == past.is_empty()
      and tab.is_disabled("Redo") == future.is_empty()
  }
}

test "undoing and redoing a tune keeps the corrections" {
  expect_as_modeled([
    :flip(0), :choose(1), :flip(2), :toggle_flat, :undo, :undo, :undo, :redo, :redo, :redo, :reload,
  ])
}

// Opening a tab is slow, so these are five long sessions, which between them have every run of
// three kinds of step.
test "tunes, corrections and undo agree with a plain model" {
  set_time_limit(240s)
  first = each(0..5)
  var steps = List<Step>()
  for pair in 0..25 {
    for kind in [first, pair / 5, pair % 5] {
      pick: Pick = (pair + steps.size / 2) % 3
      steps.push([Step.flip(pick), :choose(pick), :toggle_flat, :undo, :redo][kind])
    }

    if pair == 12 { steps.push(:reload) }
  }

  expect_as_modeled(steps)
}

test "Ctrl+Z in a field, after the Undo button, doesn't bring deleted words back twice" {
  set_time_limit(120s)
  tab = open_tab("/")
  words = tab.value(box)
  tab.press_in(box, "control+end")
  tab.press(each("shift+home", "control+a"))
  tab.press("backspace")
  expect tab.count(css(".line")) < 14
  tab.click("Undo")
  for field in [box, "Title"] {
    tab.press_in(field, "control+z")
    expect tab.value(box) == words and tab.count(css(".line")) == 14
  }

  tab.reload()
  expect tab.value(box) == words and tab.count(css(".line")) == 14
}

// All that typing and clicking can change.
fn work_shown(tab: BrowserTab) -> (Text, Text, List<Text>) {
  tab.click("Words")
  (heading(tab), tab.value(box), corrected(tab))
}

// Gives the focus to a field, whichever panel it's in.
fn go_to(tab: BrowserTab, field: Str) {
  tab.click(if field == "Name of the tune" { "Shape the tune" } else { "Words" })
  tab.focus(field)
}

test "by any key in any field, or by button, Undo and Redo go through just the work that she had" {
  set_time_limit(240s)
  field = each(box, "Title", "Name of the tune")
  tab = open_with("with me, with me")
  tab.reload()
  var had = [work_shown(tab)].list()
  for (edited, key) in [(box, "backspace"), ("Title", "a"), (box, "y"), ("Name of the tune", "b")] {
    click_syllable(tab, 0, had.size % 3)
    had.push(work_shown(tab))
    go_to(tab, edited)
    tab.press("control+end")
    tab.press(key)
    had.push(work_shown(tab))
  }

  var at = had.size - 1
  back = ["Undo", "control+z", "control+z", "Undo", "control+z"].list()
  forward = ["control+shift+z", "Redo", "control+y", "Redo", "control+shift+z"].list()
  for way in back + forward[..3] + back + back + forward + forward {
    go_to(tab, field)
    if way.starts_with("control") { tab.press(way) } else if tab.is_enabled(way) { tab.click(way) }
    at = (at + if back.has(way) { -1 } else { 1 }).clamp(0, had.size - 1)
    expect (way, work_shown(tab)) == (way, had[at])
  }
}

test "Ctrl+Z and Ctrl+Shift+Z leave the cursor by the words that changed, even in a refrain" {
  set_time_limit(120s)
  row = "his mercy’s for ever\n"
  is_redone = each(false, true)
  tab = open_with_pasted("O {row}{row}{row}")
  wait(2s)
  for key in ["control+home", "down", "shift+down", "backspace", "control+end", "control+z"] {
    tab.press(key)
  }

  if is_redone { tab.press("control+shift+z") }
  tab.press("X")
  expect tab.value(box) == if is_redone { "O {row}X{row}" } else { "O {row}{row}X{row}" }
}

test "Ctrl+Z in the title moves the cursor only if the title changes, and leaves the focus there" {
  set_time_limit(120s)
  tab = open_with("O praise him")
  tab.press_in("Title", "home")
  for key in ["right", "control+z", "X"] { tab.press(key) }
  expect tab.value("Title") == "PXsalm 23" and tab.count(css(".line")) == 14
  for key in ["end", "control+z", "Y"] { tab.press(key) }
  expect tab.value("Title") == "PYsalm 23"
}
