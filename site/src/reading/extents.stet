// Finds where words stand in the text that they were read from.
import ../edits { Extent }
import ./rows { Row }
import ./typed_words { Word }
import ./verses { Reading }

// Where each line's words stand in the whole text.
pub fn of_lines(reading: Reading, text: Str) -> List<List<Extent>> {
  require reading.outlines.all(outline => outline.lines.all(line => 0 <= line < reading.lines.size))

  var found = List<List<Extent>>(), so_far = ""
  for at, typed in text.split('\n').list() {
    // The last line break has no row after it.
    outline = reading.outlines.get(at) else break
    so_far.add("{with_blank_directions(typed)}\n")
    var rest = so_far.cut_last_text(outline.row.closing).0, in_row = List<List<Extent>>()
    for line in outline.lines.reversed() {
      own = of_last_words(rest, reading.lines[line].words)
      rest = rest.first_bytes(own[0].from)
      in_row.push(own)
    }

    found.append(in_row.reversed())
  }

  found
}

// Where in a row's body each of its words ends.
pub fn word_ends(row: Row, words: [Word]) -> List<Int> {
  claim result.size == words.size

  of_last_words(row.body, words).map(it => it.to)
}

// Words are sought from the end, so that a verse's number can't be taken for one.
fn of_last_words(text: Str, words: [Word]) -> List<Extent> {
  claim result.size == words.size

  var found = List<Extent>(), rest = text
  for word in words.reversed() {
    letters = word.letters.join("")
    rest = rest.cut_last_text(letters).0
    found.push(Extent { from: rest.size, to: rest.size + letters.size })
  }

  found.reversed()
}

// The typed row, with a space for each byte of its directions and their braces.
fn with_blank_directions(typed: Str) -> Text {
  var blanked = ""
  for stretch in rows.stretches(typed) {
    blanked.add(stretch.text)
    if stretch.direction is some(inside) { blanked.add(" {" ".repeat(inside.size)} ") }
  }

  blanked
}
