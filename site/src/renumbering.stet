// Before there were cues and directions, their words were sung, and so counted in a word's spot.
// This works out where each of the words that are still sung has gone.
import ./rows { Row }
import ./syllables { Spot }
import ./verses { Word }

// `dropped` is how many letters have left the word's start, as the number does in "{All} 3Praise".
pub data Moved { spot: Spot, dropped: Size }

data Placed { spot: Spot, word: Word }

pub fn by_old_spot(text: Str) -> Map<Spot, Moved> {
  var moved = Map<Spot, Moved>(), old_lines = List<List<Word>>()
  (reading, typed) = (verses.read(text), text.lines())
  for at, outline in reading.outlines {
    var earlier = List<Placed>()
    for words in verses.plain_lines(typed[at]) {
      earlier.append(placed(words, old_lines.size))
      old_lines.push(words)
    }

    later = outline.lines.flat_map(line => placed(reading.lines[line].words, line))
    ends = outline.row.word_ends(later.map(it => it.word))

    // A row may have gained a verse number, so its words are counted from the end.
    for i, it in later {
      from_end = later.size - i + unsung_after(outline.row, ends[i]).size
      was = earlier.get(earlier.size - from_end) else continue
      dropped = Size.of(was.word.letters.size - it.word.letters.size) else continue
      moved[was.spot] = Moved { spot: it.spot, dropped }
    }
  }

  moved
}

fn placed(words: [Word], line: Int) -> List<Placed> {
  List.filled_by(words.size, at => Placed { spot: Spot { line, word: at }, word: words[at] })
}

// The words of a row's directions and closing cue that come after a place in its body.
fn unsung_after(row: Row, end: Int) -> List<Word> {
  directions = row.directions.filter(it => it.at - row.opening.size >= end)
  directions.flat_map(it => verses.read_words(it.text)) + verses.read_words(row.closing)
}
