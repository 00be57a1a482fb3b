// Reads typed text as lines of words, and decides which part of the tune each line is sung to.
import ../tune { Part }
import ./letters { letters_of }
import ./rows
import ./spacing { push, with_single_spaces }
import ./typed_words { Word, letters_in, read_words }

pub data Line { number: Text, part: Part, opens_stanza: Bool, words: List<Word> }
  where words.size > 0

pub fn Line.keys(self) -> List<Text> { @words.map(word => word.key()) }

// Digits and "&" stand for words that can't be guessed, so they don't get the notes that they need.
pub fn Line.needs_spelling_out(self) -> Bool {
  @words.any(
    word => has_shorthand(word.before)
      or word.letters.any(it => has_shorthand(it))
      or has_shorthand(word.after)
  )
}

fn has_shorthand(text: Str) -> Bool { text.bytes.any(byte => byte.is_digit() or byte == '&') }

// A line before its part is settled. `asked` is the part that a typed * or † gave it.
data Draft { number: Text, asked: Part?, words: List<Word> } where words.size > 0

// A typed row, and the indexes of the lines that it gave.
pub data Outline { row: rows.Row, lines: List<Int> }

pub fn Outline.is_response(self) -> Bool { not @row.opening.is_empty() and not @lines.is_empty() }

// A response is in `lines` just once, however often it's repeated.
pub data Reading { lines: List<Line>, outlines: List<Outline> }

pub fn lines(text: Str) -> List<Line> { read(text).lines }

pub fn read(text: Str) -> Reading {
  // Every letter of a row's body, past its number, is in a word, once and in order, and there are
  // no others.
  claim result.lines.flat_map(line => letters_in(line.words))
    == text.lines().flat_map(typed => sung_letters(rows.read(typed)))

  // Each row has its outline, and between them they have every line once, in order.
  claim result.outlines.map(it => it.row) == text.lines().map(typed => rows.read(typed))
  claim result.outlines.flat_map(it => it.lines) == range_list(0, result.lines.size)
  claim every outline in result.outlines {
    every line in outline.lines { 0 <= line < result.lines.size }
  }

  var found = List<Line>(), stanza = List<Draft>(), number = "", outlines = List<Outline>()
  typed_rows = text.lines()
  for at, typed in typed_rows {
    invariant found.flat_map(line => letters_in(line.words))
        + stanza.flat_map(draft => letters_in(draft.words))
      == typed_rows[..at].flat_map(done => sung_letters(rows.read(done)))

    row = rows.read(typed)
    first = found.size + stanza.size
    if row.opening.is_empty() {
      (typed_number, rest) = cut_number(row.body)
      if not typed_number.is_empty() { number = typed_number }
      stanza.append(read_row(rest, edit number))
    } else {
      // A response is a stanza of its own, and leaves any number for the verse after it.
      var no_number = ""
      found.append(settle(replace(edit stanza, read_row(row.body, edit no_number))))
    }

    if row.is_blank() or row.has_cue() { found.append(settle(replace(edit stanza, []))) }
    count = found.size + stanza.size - first
    outlines.push(Outline { row, lines: List.filled_by(count, i => first + i) })
  }

  Reading { lines: found + settle(stanza), outlines }
}

// The words of a row's lines, taking a cue as a word and braces as punctuation.
pub fn plain_lines(typed: Str) -> List<List<Word>> {
  var number = ""
  read_row(cut_number(with_single_spaces(typed)).1, edit number).map(draft => draft.words)
}

// The first line that has any words takes the verse's number. Punctuation after a sign goes back to
// the word before, or if the row has had none, on to its first.
fn read_row(row: Str, edit number: Text) -> List<Draft> {
  claim result.flat_map(draft => letters_in(draft.words)) == letters_of(row)

  var drafts = List<Draft>(), opening = ""
  pieces = cut_at_signs(row)
  for at, (piece, asked) in pieces {
    invariant drafts.flat_map(draft => letters_in(draft.words))
      == pieces[..at].flat_map(it => letters_of(it.0))

    proof letters.of_trimmed(piece)
    var words = read_words(piece.trim())
    loose = take_loose_marks(piece, edit words)
    if drafts.is_empty() {
      opening.add(loose)
      open_with(edit words, opening.trim_start())
    } else {
      close_with(edit drafts, loose.trim_end())
    }

    if not words.is_empty() {
      drafts.push(Draft { number: replace(edit number, ""), asked, words })
    }
  }

  drafts
}

// Takes the punctuation and spaces that open a piece, but leaves what touches its first word.
fn take_loose_marks(piece: Str, edit words: List<Word>) -> Text {
  claim letters_in(words) == letters_in(old words)

  edit first = words.first() else return piece
  gap = "{if piece.starts_with(" ") { " " } else { "" }}{first.before}"
  split = gap.find_last(' ').map(at => at + 1) else 0
  first.before = gap[split..]
  gap[..split]
}

fn open_with(edit words: List<Word>, marks: Str) {
  claim letters_in(words) == letters_in(old words)

  if edit words.first() is some(first) { first.before = marks + first.before }
}

fn close_with(edit drafts: List<Draft>, marks: Str) {
  claim drafts.flat_map(it => letters_in(it.words))
    == (old drafts).flat_map(it => letters_in(it.words))

  if edit drafts.last() is some(last) { last.words[last.words.size - 1].after.add(marks) }
}

// A number takes a letter from a to e, if a space, a full stop or nothing comes after that.
spec fn letters_past_number(row: [u8]) -> [Int] {
  at = row.find_where(byte => not byte.is_digit()) else 0
  if at > 0 and row[at] is 'a'..='e' and (at == row.size - 1 or row[at + 1] is ' ' | '.') {
    letters_of(row[at + 1..])
  } else {
    letters_of(row)
  }
}

// A response has no verse number.
pub spec fn sung_letters(row: rows.Row) -> [Int] {
  if row.opening.is_empty() { letters_past_number(row.body) } else { letters_of(row.body) }
}

// A verse's number isn't sung. It may end in a letter, as in "1b". It may be followed by a full
// stop, or run straight into a word.
pub fn cut_number(row: Str) -> (Str, Str) {
  claim letters_of(result.1) == letters_past_number(row)

  size = row.bytes.find_where(byte => not byte.is_digit()) else row.size
  (digits, after) = (row[..size], row[size..])
  if size > 0 and after.bytes is ['a'..='e'] | ['a'..='e', ' ' | '.', ..] {
    past = row[size + 1..]
    return (row[..size + 1], past.strip_prefix(".") else past)
  }

  rest = after.strip_prefix(".") else after
  spec number = row.bytes[..row.size - rest.size]
  prove row.bytes == number + rest.bytes
  proof letters.of_number(number)
  if digits.is_empty() or rest.starts_with(",") { ("", row) } else { (digits, rest) }
}

fn cut_at_signs(row: Str) -> List<(Text, Part?)> {
  claim result.flat_map(it => letters_of(it.0)) == letters_of(row)

  var pieces = List<(Text, Part?)>(), piece = ""
  for c in row.chars {
    invariant pieces.flat_map(it => letters_of(it.0)) + letters_of(piece) + letters_of(_rest)
      == letters_of(row)

    match c {
      '*' => pieces.push((replace(edit piece, ""), Part.first_half))
      '†' | '+' => pieces.push((replace(edit piece, ""), Part.flex))
      else => push(edit piece, c)
    }
  }

  pieces.push((piece, none))
  pieces
}

pub fn without_signs(text: Str) -> Text { cut_at_signs(text).map(it => it.0).join("") }

// A number starts a verse, unless that would leave a verse of one line on either side of it, or the
// line before has a typed sign.
spec fn starts_verse(stanza: [Draft], at: Int) -> Bool {
  if at <= 0 { return true }
  at < stanza.size - 1
    and not stanza[at].number.is_empty()
    and stanza[at - 1].asked is none
    and not starts_verse(stanza, at - 1)
}

fn settle(stanza: [Draft]) -> List<Line> {
  claim result.flat_map(line => letters_in(line.words))
    == stanza.flat_map(draft => letters_in(draft.words))

  // A typed sign decides its own line. Otherwise every verse ends on the tune's second half.
  claim result.size == stanza.size
  claim every at, draft in stanza {
    if draft.asked is some(part) {
      result[at].part == part
    } else if at == stanza.size - 1 or starts_verse(stanza, at + 1) {
      result[at].part is :second_half
    }
  }

  // Where she has typed no sign, the choir never sings one half of the tune without the other.
  claim if stanza.size > 1 and stanza.all(draft => draft.asked is none) {
    result[0].part is not :second_half and every at in 1..result.size {
      (result[at - 1].part is :first_half) == (result[at].part is :second_half)
    }
  }

  var settled = List<Line>(), end = 0
  for at, draft in stanza {
    invariant settled.size == at and at <= end <= stanza.size
    invariant end == stanza.size or starts_verse(stanza, end)
    invariant every i in at..end { not starts_verse(stanza, i) }

    invariant if stanza.size > 1 and stanza.all(it => it.asked is none) and at > 0 {
      settled[0].part is not :second_half
        and (every i in 1..at {
          (settled[i - 1].part is :first_half) == (settled[i].part is :second_half)
        })
        and match settled[at - 1].part {
          :flex => end - at == 2
          :first_half => end - at == 1 or end - at > 2
          :second_half => end - at != 1
        }
    }

    if at == end { end = end_of_verse(stanza, at) }
    part = draft.asked else usual_part(settled.last()?.part else :second_half, stanza[at + 1..end])
    settled.push(Line { number: draft.number, part, opens_stanza: at == 0, words: draft.words })
  }

  settled
}

// A verse needs two lines, so a number on its second line or on the stanza's last doesn't end it.
fn end_of_verse(stanza: [Draft], start: Int) -> Int {
  proved require 0 <= start < stanza.size and starts_verse(stanza, start)
  claim result == stanza.size
    or (start + 2 <= result < stanza.size - 1 and starts_verse(stanza, result))
  claim every at in start + 1..result { not starts_verse(stanza, at) }

  for at in start + 2..stanza.size - 1 {
    if not stanza[at].number.is_empty() and stanza[at - 1].asked is none { return at }
  }

  stanza.size
}

// A verse's lines go in pairs. If there's an odd one, the last three go together, so that the verse
// always comes to rest on the tune's ending.
fn usual_part(previous: Part, following: [Draft]) -> Part {
  if previous is :first_half or following.is_empty() { return :second_half }
  if following[0].asked is not none { return :flex }
  if previous is :second_half and following.size == 2 and following[1].asked is none {
    :flex
  } else {
    :first_half
  }
}
