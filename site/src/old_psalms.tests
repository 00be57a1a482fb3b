import test_tabs { BrowserTab, css, open_blank_tab, role }
import ./helpers { box, corrected, heading }

with test_tabs

fn open_saved(psalter: Str) -> BrowserTab {
  tab = open_blank_tab()
  tab.store(:local, "psalter", psalter)
  tab.visit("/")
  tab
}

// Checks an old psalm as it first opens, and then after each of two saves in today's form.
fn expect_at_each_opening(psalter: Str, check: fn(BrowserTab)) {
  tab = open_saved(psalter)
  for title in ["A", "B", "C"] {
    check(tab)
    tab.type("Title", title)
    tab.reload()
  }
}

// The page saved this before it read verse numbers, punctuation after a sign or a sounded 's.
const saved_earlier = `{"psalms":[[1,{"title":"Psalm 119:9-16","lyrics":{"text":"1 Sing of the prince's*; and the judge’s\nEnoch's 1000 sons & Jesse's\n2 the church's one hope *;\n;\nand Moses's law","divisions":{"judge's":[0,3],"enoch's":[0]},"corrections":[{"spot":{"line":0,"word":3},"letter":2,"is_stressed":false},{"spot":{"line":1,"word":1},"letter":2,"is_stressed":true},{"spot":{"line":2,"word":3},"letter":4,"is_stressed":true},{"spot":{"line":3,"word":2},"letter":0,"is_stressed":true},{"spot":{"line":4,"word":1},"letter":3,"is_stressed":true},{"spot":{"line":1,"word":2},"letter":4,"is_stressed":true}],"waiting":[]},"tune":{"name":"Tone V","first_half":{"reciting":7,"lead_ins":[],"accents":[{"note":{"pitch":8},"following":{"pitch":7}}]},"second_half":{"reciting":7,"lead_ins":[],"accents":[{"note":{"pitch":8},"following":{"pitch":6}},{"note":{"pitch":7},"following":{"pitch":5}}]},"has_b_flat":false}}]],"next_id":3,"spare_tunes":[]}`

test "a psalm that an earlier version saved has all its words, divisions and corrections" {
  tab = open_saved(saved_earlier)
  expect heading(tab) == "Psalm 119:9-16, Tone V" and not tab.is_visible(role(:alert))
  expect tab.texts(css(".letters")).join("")
    == "Singoftheprince'sandthejudge’sEnoch's1000sonsJesse'sthechurch'sonehopeandMoses'slaw"
  expect tab.texts(css("[id^='syllable-1-'] .letters")) == ["and", "the", "jud", "ge’s"]
  expect tab.texts(css("#syllable-2-0 .letters")) == ["Enoch's"]

  // A correction stays with its vowel, whether or not the estimate parts an 's from it.
  expect corrected(tab).map(it => it.replace("'s", ""))
    == ["prince", "the", "ge’s", "se", "one", "ses"]
  expect tab.texts(css(".corrected[aria-pressed=false] .letters")).map(it => it.replace("'s", ""))
    == ["prince"]
}

// The page saved this while "R." was still a word, with "my" and "are" corrected.
const saved_with_cues = `{"psalms":[[0,{"title":"Psalm 23","lyrics":{"text":"R. The Lord is my shepherd\nR.\nFresh and green are the pastures\nwhere he gives me repose.","divisions":{},"corrections":[{"spot":{"line":0,"word":4},"letter":1,"is_stressed":true},{"spot":{"line":2,"word":3},"letter":0,"is_stressed":true}],"waiting":[]},"tune":{"name":"Tone VIII","first_half":{"reciting":7,"lead_ins":[],"accents":[{"note":{"pitch":8},"following":{"pitch":7}}]},"second_half":{"reciting":7,"lead_ins":[{"pitch":6},{"pitch":7}],"accents":[{"note":{"pitch":5},"following":{"pitch":4}}]},"has_b_flat":false}}]],"next_id":3,"spare_tunes":[]}`

test "a psalm that was saved with its cues sung keeps its corrections, however often it's saved again" {
  set_time_limit(120s)
  expect_at_each_opening(saved_with_cues, tab => {
    expect tab.count(css(".line")) == 4 and corrected(tab) == ["my", "my", "are"]
    expect tab.count(
      css(":is(#syllable-0-3, #syllable-1-3, #syllable-2-3).corrected[aria-pressed=true]")
    ) == 3
    expect tab.is_visible("2 stresses corrected, shown in blue.")
  })
}

// The page saved this while a colon was punctuation, with "my", "can", "He" and "me" corrected.
const saved_with_colons = `{"psalms":[[0,{"title":"Psalm 23","lyrics":{"stet_version":2,"text":"1 The Lord is my shepherd : therefore can I lack nothing.\n2 He shall feed me in a green pasture : and lead me forth.","divisions":{},"corrections":[{"spot":{"line":0,"word":3},"letter":1,"is_stressed":true},{"spot":{"line":0,"word":6},"letter":1,"is_stressed":false},{"spot":{"line":1,"word":0},"letter":1,"is_stressed":true},{"spot":{"line":1,"word":10},"letter":1,"is_stressed":true}],"waiting":[]},"tune":{"name":"Tone VIII","first_half":{"reciting":7,"lead_ins":[],"accents":[{"note":{"pitch":8},"following":{"pitch":7}}]},"second_half":{"reciting":7,"lead_ins":[{"pitch":6},{"pitch":7}],"accents":[{"note":{"pitch":5},"following":{"pitch":4}}]},"has_b_flat":false}}]],"next_id":3,"spare_tunes":[]}`

test "a psalm that was saved with colons opens parted at them, with its corrections where they were" {
  set_time_limit(120s)
  expect_at_each_opening(saved_with_colons, tab => {
    expect tab.count(css(".line")) == 4 and corrected(tab) == ["my", "can", "He", "me"]
    expect tab.texts(css(".corrected[aria-pressed=false] .letters")) == ["can"]
    expect tab.texts(css("#syllable-3-2.corrected .letters")) == ["me"]
    expect tab.value(box).count(" : ") == 2
  })
}

// The page saved this while the letter of "2a" was sung, with "Serve" corrected.
const saved_with_letters = `{"psalms":[[0,{"title":"Psalm 23","lyrics":{"stet_version":3,"text":"1b be glad : and sing unto the Lord.\n2a Serve the Lord with gladness : and come before his presence with a song.\n3A fire goeth before him : and burneth up his enemies.","divisions":{},"corrections":[{"spot":{"line":2,"word":1},"letter":1,"is_stressed":false}],"waiting":[]},"tune":{"name":"Tone VIII","first_half":{"reciting":7,"lead_ins":[],"accents":[{"note":{"pitch":8},"following":{"pitch":7}}]},"second_half":{"reciting":7,"lead_ins":[{"pitch":6},{"pitch":7}],"accents":[{"note":{"pitch":5},"following":{"pitch":4}}]},"has_b_flat":false}}]],"next_id":3,"spare_tunes":[]}`

test "a psalm that was saved with its numbers' letters sung has its correction on the same word" {
  set_time_limit(120s)
  expect_at_each_opening(saved_with_letters, tab => {
    expect tab.texts(css("#syllable-2-0.corrected")) == ["Serve"] and corrected(tab).size == 1
  })
}
