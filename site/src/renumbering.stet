// A word's spot counts the lines and words before it, so it moves when a text is read in a new way.
// This works out where the words of a psalm that was saved earlier have gone.
import ./reading/extents
import ./reading/rows { Row }
import ./syllables { Spot }
import ./reading/typed_words { Word, read_words }
import ./reading/verses

// `dropped` is how many letters have left the word's start, as the number does in "{All} 3Praise".
pub data Moved { spot: Spot, dropped: Size }

data Placed { spot: Spot, word: Word }

// Before there were cues and directions, their words were sung. This leaves the colons as they were
// then, since `across_colons` comes after it.
pub fn by_old_spot(text: Str) -> Map<Spot, Moved> {
  var moved = Map<Spot, Moved>(), old_lines = List<List<Word>>()
  plain = with_plain_colons(as_in_version_3(text))
  (reading, typed) = (verses.read(plain), plain.lines())
  for at, outline in reading.outlines {
    var earlier = List<Placed>()
    for words in verses.plain_lines(typed[at]) {
      earlier.append(placed(words, old_lines.size))
      old_lines.push(words)
    }

    later = outline.lines.flat_map(line => placed(reading.lines[line].words, line))
    ends = extents.word_ends(outline.row, later.map(it => it.word))

    // A row may have gained a verse number, so its words are counted from the end.
    for i, it in later {
      from_end = later.size - i + unsung_after(outline.row, ends[i]).size
      was = earlier.get(earlier.size - from_end) else continue
      dropped = Size.of(was.word.letters.size - it.word.letters.size) else continue
      moved[was.spot] = Moved { spot: it.spot, dropped }
    }
  }

  moved
}

// Before a colon could part a line, the same words were sung in the same order, on fewer lines.
pub fn across_colons(text: Str) -> Map<Spot, Moved> {
  later = as_in_version_3(text)
  between(with_plain_colons(later), later)
}

pub fn from_version_3(text: Str) -> Map<Spot, Moved> { between(as_in_version_3(text), text) }

// A row's first word may have joined its verse number, so its words are counted from the end.
fn between(earlier_text: Str, later_text: Str) -> Map<Spot, Moved> {
  var moved = Map<Spot, Moved>()
  earlier = spots_from_the_end(earlier_text)
  for row, spots in spots_from_the_end(later_text) {
    for at, spot in spots {
      if earlier.get(row)?.get(at) is some(was) { moved[was] = Moved { spot, dropped: 0 } }
    }
  }

  moved
}

// Gives a text whose words stand where these did in version 3. No letter was part of a number then,
// as an "x" still isn't, and a direction counted as a space before a colon too.
fn as_in_version_3(text: Str) -> Text {
  var earlier = "", is_in_braces = false
  for c in text.chars {
    earlier.push_char(if c is 'a'..='e' { 'x' } else { c })
    if c == '}' and is_in_braces { earlier.push(' ') }
    is_in_braces = c == '{' or (is_in_braces and c is not '}' | '\n')
  }

  earlier
}

// A semicolon is read as every colon used to be.
fn with_plain_colons(text: Str) -> Text { text.replace(":", ";") }

fn spots_from_the_end(text: Str) -> List<List<Spot>> {
  reading = verses.read(text)
  reading.outlines.map(outline => {
    words = outline.lines.flat_map(line => placed(reading.lines[line].words, line))
    words.map(it => it.spot).reversed()
  })
}

fn placed(words: [Word], line: Int) -> List<Placed> {
  List.filled_by(words.size, at => Placed { spot: Spot { line, word: at }, word: words[at] })
}

// The words of a row's directions and closing cue that come after a place in its body.
fn unsung_after(row: Row, end: Int) -> List<Word> {
  directions = row.directions.filter(it => it.at - row.opening.size >= end)
  directions.flat_map(it => read_words(it.text)) + read_words(row.closing)
}
