// Parts a row into lines at each typed *, † or +, and says which line the punctuation there is in.
import ../tune { Part }
import ./letters { letters_of }
import ./spacing { push }
import ./typed_words { Word, letters_in, read_words }

// A line before its part is settled. `asked` is the part that a typed * or † gave it.
pub data Draft { number: Text, asked: Part?, words: List<Word> } where words.size > 0

// The first line that has any words takes the verse's number. Punctuation after a sign goes back to
// the word before, or if the row has had none, on to its first.
pub fn read_row(row: Str, edit number: Text) -> List<Draft> {
  claim result.flat_map(draft => letters_in(draft.words)) == letters_of(row)

  var drafts = List<Draft>(), opening = ""
  pieces = cut_at_signs(row)
  for at, (piece, asked) in pieces {
    invariant drafts.flat_map(draft => letters_in(draft.words))
      == pieces[..at].flat_map(it => letters_of(it.0))

    proof letters.of_trimmed(piece)
    var words = read_words(piece.trim())
    loose = take_loose_marks(piece, edit words)
    if drafts.is_empty() {
      opening.add(loose)
      open_with(edit words, opening.trim_start())
    } else {
      close_with(edit drafts, loose.trim_end())
    }

    if not words.is_empty() {
      drafts.push(Draft { number: replace(edit number, ""), asked, words })
    }
  }

  drafts
}

// Takes the punctuation and spaces that open a piece, but leaves what touches its first word.
fn take_loose_marks(piece: Str, edit words: List<Word>) -> Text {
  claim letters_in(words) == letters_in(old words)

  edit first = words.first() else return piece
  gap = "{if piece.starts_with(" ") { " " } else { "" }}{first.before}"
  split = gap.find_last(' ').map(at => at + 1) else 0
  first.before = gap[split..]
  gap[..split]
}

fn open_with(edit words: List<Word>, marks: Str) {
  claim letters_in(words) == letters_in(old words)

  if edit words.first() is some(first) { first.before = marks + first.before }
}

fn close_with(edit drafts: List<Draft>, marks: Str) {
  claim drafts.flat_map(it => letters_in(it.words))
    == (old drafts).flat_map(it => letters_in(it.words))

  if edit drafts.last() is some(last) { last.words[last.words.size - 1].after.add(marks) }
}

fn cut_at_signs(row: Str) -> List<(Text, Part?)> {
  claim result.flat_map(it => letters_of(it.0)) == letters_of(row)

  var pieces = List<(Text, Part?)>(), piece = ""
  for c in row.chars {
    invariant pieces.flat_map(it => letters_of(it.0)) + letters_of(piece) + letters_of(_rest)
      == letters_of(row)

    match c {
      '*' => pieces.push((replace(edit piece, ""), Part.first_half))
      '†' | '+' => pieces.push((replace(edit piece, ""), Part.flex))
      else => push(edit piece, c)
    }
  }

  pieces.push((piece, none))
  pieces
}

pub fn without_signs(text: Str) -> Text { cut_at_signs(text).map(it => it.0).join("") }
