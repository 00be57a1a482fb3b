// A word's spot counts the lines and words before it, so it moves when a text is read in a new way.
// Each `from_version_` function says where one version's words are in the next.
//
// The old readers are gone. Each `as_in_version_` function rewrites a text so that today's reader
// finds its words where that version did. So if today's reader comes to part words or lines in a
// new way, Lyrics needs a fifth version, and these rewrites have to undo that change too.
// renumbering.tests has what the old readers themselves gave.
import ../reading/extents
import ../reading/rows { Row }
import ../reading/signs
import ../reading/spacing { with_single_spaces }
import ../reading/typed_words { Word, read_words }
import ../reading/verse_numbers { cut_number }
import ../reading/verses
import ../syllables { Spot }

// `dropped` is how many letters have left the word's start, as the number does in "{All} 3Praise".
pub data Moved { spot: Spot, dropped: Size }

data WordAtSpot { spot: Spot, word: Word }

// Version 2 stopped singing the words of cues and directions.
pub fn from_version_1(text: Str) -> Map<Spot, Moved> {
  var moved = Map<Spot, Moved>(), old_lines = List<List<Word>>()
  rewritten = as_in_version_2(text)
  (reading, typed) = (verses.read(rewritten), rewritten.lines())
  for at, outline in reading.outlines {
    var earlier = List<WordAtSpot>()
    for words in lines_in_version_1(typed[at]) {
      earlier.append(with_spots(words, old_lines.size))
      old_lines.push(words)
    }

    later = outline.lines.flat_map(line => with_spots(reading.lines[line].words, line))
    ends = extents.word_ends(outline.row, later.map(it => it.word))

    // A row may have gained a verse number, so its words are counted from the end.
    for i, it in later {
      from_end = later.size - i + unsung_after(outline.row, ends[i]).size
      was = earlier.get(earlier.size - from_end) else continue
      dropped = Size.of(was.word.letters.size - it.word.letters.size) else continue
      moved[was.spot] = Moved { spot: it.spot, dropped }
    }
  }

  moved
}

// Version 3 parted a line at a colon that stands alone.
pub fn from_version_2(text: Str) -> Map<Spot, Moved> {
  between(as_in_version_2(text), as_in_version_3(text))
}

// Version 4 took a letter into a verse number, and kept a colon after a direction as punctuation.
pub fn from_version_3(text: Str) -> Map<Spot, Moved> { between(as_in_version_3(text), text) }

// No letter was part of a number, as an "x" still isn't, and a direction counted as a space before
// a colon too.
fn as_in_version_3(text: Str) -> Text {
  var earlier = "", is_in_braces = false
  for c in text.chars {
    earlier.push_char(if c is 'a'..='e' { 'x' } else { c })
    if c == '}' and is_in_braces { earlier.push(' ') }
    is_in_braces = c == '{' or (is_in_braces and c is not '}' | '\n')
  }

  earlier
}

// Every colon was punctuation, as a semicolon still is.
fn as_in_version_2(text: Str) -> Text { as_in_version_3(text).replace(":", ";") }

// Version 1 took a cue as a word, and braces as punctuation. So this reads a row, once it's been
// rewritten for version 2, without the step that finds them.
pub fn lines_in_version_1(row: Str) -> List<List<Word>> {
  var number = ""
  signs.read_row(cut_number(with_single_spaces(row)).1, edit number).map(draft => draft.words)
}

// A row's first word may have joined its verse number, so its words are counted from the end.
fn between(earlier_text: Str, later_text: Str) -> Map<Spot, Moved> {
  var moved = Map<Spot, Moved>()
  earlier = spots_from_the_end(earlier_text)
  for row, spots in spots_from_the_end(later_text) {
    for at, spot in spots {
      if earlier.get(row)?.get(at) is some(was) { moved[was] = Moved { spot, dropped: 0 } }
    }
  }

  moved
}

fn spots_from_the_end(text: Str) -> List<List<Spot>> {
  reading = verses.read(text)
  reading.outlines.map(outline => {
    words = outline.lines.flat_map(line => with_spots(reading.lines[line].words, line))
    words.map(it => it.spot).reversed()
  })
}

fn with_spots(words: [Word], line: Int) -> List<WordAtSpot> {
  List.filled_by(words.size, at => WordAtSpot { spot: Spot { line, word: at }, word: words[at] })
}

// The words of a row's directions and closing cue that come after a place in its body.
fn unsung_after(row: Row, end: Int) -> List<Word> {
  directions = row.directions.filter(it => it.at - row.opening.size >= end)
  directions.flat_map(it => read_words(it.text)) + read_words(row.closing)
}
