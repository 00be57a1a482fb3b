// A word's spot counts the lines and words before it, so it moves when a text is read in a new way.
// This works out where the words of a psalm that was saved earlier have gone.
import ./rows { Row }
import ./syllables { Spot }
import ./verses { Word }

// `dropped` is how many letters have left the word's start, as the number does in "{All} 3Praise".
pub data Moved { spot: Spot, dropped: Size }

data Placed { spot: Spot, word: Word }

// Before there were cues and directions, their words were sung. This leaves the colons as they were
// then, since `across_colons` comes after it.
pub fn by_old_spot(text: Str) -> Map<Spot, Moved> {
  var moved = Map<Spot, Moved>(), old_lines = List<List<Word>>()
  plain = with_plain_colons(text)
  (reading, typed) = (verses.read(plain), plain.lines())
  for at, outline in reading.outlines {
    var earlier = List<Placed>()
    for words in verses.plain_lines(typed[at]) {
      earlier.append(placed(words, old_lines.size))
      old_lines.push(words)
    }

    later = outline.lines.flat_map(line => placed(reading.lines[line].words, line))
    ends = outline.row.word_ends(later.map(it => it.word))

    // A row may have gained a verse number, so its words are counted from the end.
    for i, it in later {
      from_end = later.size - i + unsung_after(outline.row, ends[i]).size
      was = earlier.get(earlier.size - from_end) else continue
      dropped = Size.of(was.word.letters.size - it.word.letters.size) else continue
      moved[was.spot] = Moved { spot: it.spot, dropped }
    }
  }

  moved
}

// Before a colon could part a line, the same words were sung in the same order, on fewer lines.
pub fn across_colons(text: Str) -> Map<Spot, Moved> {
  between(with_plain_colons(text), as_in_version_3(text))
}

pub fn from_version_3(text: Str) -> Map<Spot, Moved> { between(as_in_version_3(text), text) }

fn between(earlier_text: Str, later_text: Str) -> Map<Spot, Moved> {
  var moved = Map<Spot, Moved>()
  earlier = spots(earlier_text)
  for at, spot in spots(later_text) {
    if earlier.get(at) is some(was) { moved[was] = Moved { spot, dropped: 0 } }
  }

  moved
}

// In version 3, a direction counted as a space before a colon too.
fn as_in_version_3(text: Str) -> Text {
  var spaced = "", is_in_braces = false
  for c in text.chars {
    spaced.push_char(c)
    if c == '}' and is_in_braces { spaced.push(' ') }
    is_in_braces = c == '{' or (is_in_braces and c is not '}' | '\n')
  }

  spaced
}

// A semicolon is read as every colon used to be.
fn with_plain_colons(text: Str) -> Text { text.replace(":", ";") }

fn spots(text: Str) -> List<Spot> {
  var found = List<Spot>()
  for at, line in verses.lines(text) { found.append(placed(line.words, at).map(it => it.spot)) }
  found
}

fn placed(words: [Word], line: Int) -> List<Placed> {
  List.filled_by(words.size, at => Placed { spot: Spot { line, word: at }, word: words[at] })
}

// The words of a row's directions and closing cue that come after a place in its body.
fn unsung_after(row: Row, end: Int) -> List<Word> {
  directions = row.directions.filter(it => it.at - row.opening.size >= end)
  directions.flat_map(it => verses.read_words(it.text)) + verses.read_words(row.closing)
}
