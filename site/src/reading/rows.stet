// Parts a typed row into its directions, the cues at its ends, and the body that's read as words.
import unicode
import ./letters { letters_of }
import ./spacing { with_single_spaces }

// `at` is how many bytes of the row come before it, once its spaces have been tidied.
pub data Direction { text: Text, at: Size }

// `opening` and `closing` are each a cue, or empty. A cue that's alone in its row closes it. The
// body has a "*" for each colon that stood alone, so nothing that reads it can tell the two apart.
pub data Row { opening: Text, body: Text, closing: Text, directions: List<Direction> }

// A row's letters, less those between a "{" and the next "}".
spec fn letters_outside(row: Str) -> [Int] {
  decreases row.size

  (before, some(opened)) = row.cut('{') else return letters_of(row)
  (_, some(after)) = opened.cut('}') else return letters_of(row)
  letters_of(before) + letters_outside(after)
}

pub fn read(typed: Str) -> Row {
  // The body has every letter that isn't in a direction, or in a cue at one end.
  claim letters_of(result.opening) + letters_of(result.body) + letters_of(result.closing)
    == letters_outside(typed)
  claim result.opening.is_empty() or (is_cue(result.opening) and result.body.starts_with(" "))
  claim result.closing.is_empty()
    or (is_cue(result.closing) and (result.body.is_empty() or result.body.ends_with(" ")))

  (text, directions) = cut_directions(typed)
  (opening, body, closing) = cut_cues(text)
  Row { opening, body, closing, directions }
}

// Gives the row with single spaces and a "*" for each lone colon, and without its directions.
fn cut_directions(typed: Str) -> (Text, List<Direction>) {
  claim letters_of(result.0) == letters_outside(typed)

  var text = "", directions = List<Direction>(), rest = typed, is_after_word = false
  loop {
    invariant letters_of(text) + letters_outside(rest) == letters_outside(typed)

    (before, some(opened)) = rest.cut('{') else break
    (inside, some(after)) = opened.cut('}') else break
    add_spaced(edit text, before, is_after_word)
    if before.chars.last() is some(c) { is_after_word = unicode.is_letter(c) or c.is_digit() }
    directions.push(Direction { text: with_single_spaces(inside), at: text.size })
    rest = after
  }

  add_spaced(edit text, rest, is_after_word)
  (text, directions)
}

// Takes what's between two directions. A direction counts as a space, but not to a colon straight
// after it, which is punctuation, and still touches any word that the direction does.
fn add_spaced(edit text: Text, stretch: Str, is_after_word: Bool) {
  claim letters_of(text) == letters_of(old text) + letters_of(stretch)

  opens_with_colon = stretch.starts_with(":")
  tidy = with_colons_as_signs(with_single_spaces(stretch), not opens_with_colon)
  touches = opens_with_colon and is_after_word
  proof letters.of_pushed(text, ' ')
  if not text.is_empty() and not tidy.is_empty() and not touches { text.push(' ') }
  text.add(tidy)
}

spec fn is_lone_colon(row: [u8], at: Int, may_open: Bool) -> Bool {
  row.get(at) == ':'
    and (if at == 0 { may_open } else { row.get(at - 1) == ' ' })
    and (at == row.size - 1 or row.get(at + 1) == ' ')
}

// Takes words with single spaces. Any at its start have been trimmed, so `may_open` says whether a
// colon there had one before it.
fn with_colons_as_signs(row: Str, may_open: Bool) -> Text {
  claim letters_of(result) == letters_of(row)

  // Each colon that stands alone becomes a "*", and nothing else changes.
  claim result.size == row.size
  claim every at in 0..row.size {
    result[at] == if is_lone_colon(row, at, may_open) { '*' } else { row[at] }
  }

  var signed = "", is_after_space = may_open
  for c in row.chars {
    invariant letters_of(signed) + letters_of(_rest) == letters_of(row)
    invariant signed.size <= row.size and _rest == row.bytes[signed.size..]
    invariant is_after_space
      == if signed.is_empty() { may_open } else { row[signed.size - 1] == ' ' }
    invariant every at in 0..signed.size {
      signed[at] == if is_lone_colon(row, at, may_open) { '*' } else { row[at] }
    }

    is_alone = c == ':' and is_after_space and (row.get(signed.size + 1) else ' ') == ' '
    proof letters.of_pushed(signed, if is_alone { '*' } else { c })
    signed.push_char(if is_alone { '*' } else { c })
    is_after_space = c == ' '
  }

  signed
}

fn is_cue(text: Str) -> Bool { text is "R." | "℟" | "℟." | "(R.)" | "(℟)" | "(℟.)" }

fn cut_cues(text: Str) -> (Str, Str, Str) {
  claim text.bytes == result.0.bytes + result.1.bytes + result.2.bytes

  last = text.find_last(' ').map(at => at + 1) else 0
  to = if is_cue(text[last..]) { last } else { text.size }
  first = text[..to].find(' ') else 0
  from = if is_cue(text[..first]) { first } else { 0 }
  (text[..from], text[from..to], text[to..])
}

pub fn Row.has_cue(self) -> Bool { not @opening.is_empty() or not @closing.is_empty() }

pub fn Row.is_blank(self) -> Bool {
  @body.is_empty() and not @has_cue() and @directions.is_empty()
}

pub type Region = opening | body | closing

// Gives the directions ahead of the opening cue, those past the closing one, or the others.
pub fn Row.directions_in(self, region: Region) -> List<Direction> {
  @directions.filter(it => match region {
    :opening => it.at < @opening.size
    :body => @opening.size <= it.at <= @opening.size + @body.size
    :closing => it.at > @opening.size + @body.size
  })
}
