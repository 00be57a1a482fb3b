// Reads typed text as lines of words. The other files in this folder each take one step of that.
//
// A saved correction names its word by counting lines and words, and the upgrades of old psalms
// read them with this code. So before you change where a word or a line begins, anywhere in this
// folder, read the top of lyrics/renumbering.stet.
import ./letters { letters_of }
import ./lines { Line }
import ./pairing { settle }
import ./rows
import ./signs { Draft, read_row }
import ./typed_words { letters_in }
import ./verse_numbers { cut_number, letters_past_number }

// A typed row, and the indexes of the lines that it gave.
pub data Outline { row: rows.Row, lines: List<Int> }

pub fn Outline.is_response(self) -> Bool { not @row.opening.is_empty() and not @lines.is_empty() }

// A response is in `lines` just once, however often it's repeated.
pub data Reading { lines: List<Line>, outlines: List<Outline> }

// A response has no verse number.
pub spec fn sung_letters(row: rows.Row) -> [Int] {
  if row.opening.is_empty() { letters_past_number(row.body) } else { letters_of(row.body) }
}

pub fn read(text: Str) -> Reading {
  // Every letter of a row's body, past its number, is in a word, once and in order, and there are
  // no others.
  claim result.lines.flat_map(line => letters_in(line.words))
    == text.lines().flat_map(typed => sung_letters(rows.read(typed)))

  // Each row has its outline, and between them they have every line once, in order.
  claim result.outlines.map(it => it.row) == text.lines().map(typed => rows.read(typed))
  claim result.outlines.flat_map(it => it.lines) == range_list(0, result.lines.size)
  claim every outline in result.outlines {
    every line in outline.lines { 0 <= line < result.lines.size }
  }

  var found = List<Line>(), stanza = List<Draft>(), number = "", outlines = List<Outline>()
  typed_rows = text.lines()
  for at, typed in typed_rows {
    invariant found.flat_map(line => letters_in(line.words))
        + stanza.flat_map(draft => letters_in(draft.words))
      == typed_rows[..at].flat_map(done => sung_letters(rows.read(done)))

    row = rows.read(typed)
    first = found.size + stanza.size
    if row.opening.is_empty() {
      (typed_number, rest) = cut_number(row.body)
      if not typed_number.is_empty() { number = typed_number }
      stanza.append(read_row(rest, edit number))
    } else {
      // A response is a stanza of its own, and leaves any number for the verse after it.
      var no_number = ""
      found.append(settle(replace(edit stanza, read_row(row.body, edit no_number))))
    }

    if row.is_blank() or row.has_cue() { found.append(settle(replace(edit stanza, []))) }
    count = found.size + stanza.size - first
    outlines.push(Outline { row, lines: List.filled_by(count, i => first + i) })
  }

  Reading { lines: found + settle(stanza), outlines }
}

pub fn lines(text: Str) -> List<Line> { read(text).lines }
