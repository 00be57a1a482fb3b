import test_tabs { css }
import ./helpers { accented, box, click_syllable, corrected, lead_ins, open_with, stressed, turns }

with test_tabs

test "typed words are divided, stressed and marked" {
  tab = open_with("“Bless the Lord, O my soul:\nand forget not all his benefits.”")
  expect tab.texts(css(".syllable")).join(" ")
    == "“Bless the Lord, O my soul: and for get not all his be ne fits.”"
  expect stressed(tab) == ["Bless", "Lord", "soul", "get", "all", "be"]
  expect accented(tab) == ["soul", "be"] and lead_ins(tab) == ["all", "his"]
  expect turns(tab) == ["soul", "all"]
  expect tab.texts(css(".line .sign")) == ["*"]
}

test "the sheet shows every word once, on both sides of the bar and in either layout" {
  tab = open_with("1 O\n2 Hmm, 7 rhythms * שלום heav’n\n\nlovingkindness † é—é (Selah)")
  for layout in ["Marks", "Notes"] {
    tab.click(layout)
    shown = [0, 1, 2, 3, 4].map(line => tab.texts(css("[id^='syllable-{line}-'] .text")).join(""))
    expect shown == ["O", "Hmm,7rhythms", "שלוםheav’n", "lovingkindness", "é—é(Selah)"]
    expect tab.count(css(".line")) == 5 and tab.count(css(".word")) == 10
  }
}

test "arrows follow the tune up and down" {
  tab = open_with("The Lord is my shepherd\nI shall not want")
  expect tab.texts(css(".syllable:has([data-move=up])")) == ["shep", "not"]
  expect tab.texts(css(".syllable:has([data-move=down])")) == ["herd", "shall", "want"]
  expect tab.count(css("#syllable-1-3 [data-move=down]")) == 2
}

test "a short line is flagged until it's mended" {
  tab = open_with("O praise him")
  expect tab.texts(css(".flag"))
    == ["Too short: the tune needs 2 syllables before “praise”, and this line has 1."]
  click_syllable(tab, 0, 2)
  expect tab.count(css(".flag")) == 0
  click_syllable(tab, 0, 2)
  click_syllable(tab, 0, 1)
  expect tab.texts(css(".flag")) == ["Too short: the tune needs 1 stress, and this line has 0."]
}

test "the arrow keys move along a line, even one that has just shrunk" {
  tab = open_with("I will lift up mine eyes")
  tab.press_in(css("#syllable-0-0"), "end")
  expect tab.is_focused(css("#syllable-0-5"))
  tab.type(box, "I will lift")
  tab.press_in(css(".syllable[tabindex='0']"), "left")
  tab.press("enter")
  expect corrected(tab) == ["will"]
}

test "a syllable keeps the focus as its word joins the ending" {
  tab = open_with("I put my trust in him\nfor ever and ever")
  click_syllable(tab, 0, 3)
  tab.press_in(css("#syllable-0-1"), "enter")
  tab.press("enter")
  expect turns(tab)[0] == "put" and tab.is_focused(css("#syllable-0-1"))
}

test "an empty psalm says what to do" {
  tab = open_with(" \n")
  tab.type("Title", "")
  expect tab.is_visible("Untitled psalm")
  expect tab.is_visible("Type or paste the words of a psalm, and they’ll be marked here.")
}

test "a line that wraps keeps its ending on one row" {
  tab = open_with("he leadeth me beside the still waters")
  for width in 320..420 by 20 {
    tab.resize(width, 740)
    boxes = tab.bounding_boxes(css(".syllable:not(.reciting)"))
    expect boxes.size == 4 and boxes.all(it => (it.y - boxes[0].y).abs() < 4.0)
  }
}
