// A colon that stands alone is read as a "*", as the Prayer Book means it to be.
//
// A direction counts as a space, except to a colon straight after it. So these functions take a
// stretch of a row that has no direction in it. A colon that opens the stretch has no space before
// it, and stays with any word that came before the direction.
import unicode
import ./letters { letters_of }
import ./spacing { is_any_space, push }

spec fn is_space_code(code: Int) -> Bool {
  Char.of(code) is some(c) and (c.is_space() or c == '\u{feff}')
}

spec fn is_lone_colon(codes: [Int], at: Int) -> Bool {
  0 < at < codes.size
    and codes[at] == ':'
    and is_space_code(codes[at - 1])
    and (at == codes.size - 1 or is_space_code(codes[at + 1]))
}

pub fn as_signs(stretch: Str) -> Text {
  spec typed = utf8_chars(stretch)
  claim letters_of(result) == letters_of(stretch)

  // Each colon that stands alone becomes a "*", and nothing else changes.
  claim utf8_chars(result).size == typed.size
  claim every at in 0..typed.size {
    utf8_chars(result)[at] == if is_lone_colon(typed, at) { '*' } else { typed[at] }
  }

  chars = stretch.chars.list()
  if not chars.has(':') { return stretch }
  var signed = ""
  for at, c in chars {
    invariant utf8_chars(signed).size == at
    invariant every i in 0..at {
      utf8_chars(signed)[i] == if is_lone_colon(typed, i) { '*' } else { typed[i] }
    }

    is_alone = c == ':'
      and at > 0
      and is_any_space(chars[at - 1])
      and is_any_space(chars.get(at + 1) else ' ')
    sign = if is_alone { '*' } else { c }
    proof utf8_push(signed, Int(sign))
    push(edit signed, sign)
  }

  signed
}

// Whether a stretch is joined to the one before with no space, as in "Lord{Selah}:".
pub fn stays_with_word(before: Str, stretch: Str) -> Bool {
  stretch.starts_with(":")
    and before.chars.last() is some(c)
    and (unicode.is_letter(c) or c.is_digit())
}
