// Takes a verse's number from the start of its row.
import ./letters { letters_of }

// A number takes a letter from a to e, if a space, a full stop or nothing comes after that.
pub spec fn letters_past_number(row: [u8]) -> [Int] {
  at = row.find_where(byte => not byte.is_digit()) else 0
  if at > 0 and row[at] is 'a'..='e' and (at == row.size - 1 or row[at + 1] is ' ' | '.') {
    letters_of(row[at + 1..])
  } else {
    letters_of(row)
  }
}

// A verse's number isn't sung. It may end in a letter, as in "1b". It may be followed by a full
// stop, or run straight into a word.
pub fn cut_number(row: Str) -> (Str, Str) {
  claim letters_of(result.1) == letters_past_number(row)

  size = row.bytes.find_where(byte => not byte.is_digit()) else row.size
  (digits, after) = (row[..size], row[size..])
  if size > 0 and after.bytes is ['a'..='e'] | ['a'..='e', ' ' | '.', ..] {
    past = row[size + 1..]
    return (row[..size + 1], past.strip_prefix(".") else past)
  }

  rest = after.strip_prefix(".") else after
  spec number = row.bytes[..row.size - rest.size]
  prove row.bytes == number + rest.bytes
  proof letters.of_number(number)
  if digits.is_empty() or rest.starts_with(",") { ("", row) } else { (digits, rest) }
}
