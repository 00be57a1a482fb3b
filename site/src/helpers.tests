// Steps and questions that the page tests share.
import test_tabs { BrowserTab, css, open_tab }

// The label of the box of words.
pub const box = "Words of the psalm"

pub fn open_with(words: Str) -> BrowserTab {
  tab = open_tab("/")
  tab.type(box, words)
  tab
}

// Typing a key at a time is slow, and she pastes these.
pub fn open_with_pasted(words: Str) -> BrowserTab {
  tab = open_with("")
  tab.paste(box, words)
  tab
}

pub fn click_syllable(tab: BrowserTab, line: Int, at: Int) {
  tab.click(css("#syllable-{line}-{at}"))
}

pub fn accented(tab: BrowserTab) -> List<Text> { tab.texts(css(".accent .letters")) }

pub fn lead_ins(tab: BrowserTab) -> List<Text> { tab.texts(css(".lead_in .letters")) }

pub fn turns(tab: BrowserTab) -> List<Text> { tab.texts(css(".turn .letters")) }

pub fn stressed(tab: BrowserTab) -> List<Text> {
  tab.texts(css(".syllable[aria-pressed=true] .letters"))
}

pub fn corrected(tab: BrowserTab) -> List<Text> { tab.texts(css(".corrected .letters")) }

// Which part of the tune each line is sung to, as in "flex first second".
pub fn parts(tab: BrowserTab) -> Text {
  List
    .filled_by(tab.count(css(".line")), at => {
      ["flex", "first_half", "second_half"]
        .filter(part => tab.count(css(".{part} #syllable-{at}-0")) == 1)
        .join("")
    })
    .join(" ")
    .replace("_half", "")
}

// The sheet's title and tune.
pub fn heading(tab: BrowserTab) -> Text { tab.texts(css(".sheet header :is(h2, p)")).join(", ") }
