// What the claims mean by a text's letters, and the lemmas about them. None of this is ever run.
import unicode

// The code points of the letters, in any alphabet, without the digits, marks and spaces.
pub spec fn letters_of(text: [u8]) -> [Int] { utf8_chars(text).filter(is_letter_code) }

pub spec fn is_letter_code(code: Int) -> Bool { Char.of(code) is some(c) and unicode.is_letter(c) }

pub proof fn of_joined(first: [u8], second: [u8]) {
  require is_utf8(first)
  claim letters_of(first + second) == letters_of(first) + letters_of(second)
}

pub proof fn of_pushed(text: Str, c: Char) {
  claim letters_of(text.bytes + utf8_of(Int(c)))
    == letters_of(text) + if unicode.is_letter(c) { [Int(c)] } else { [] }

  utf8_push(text, Int(c))
}

pub proof fn of_number(number: [u8]) {
  require every byte in number { byte.is_digit() or byte == '.' }
  claim letters_of(number).is_empty()

  if number.size > 0 { of_number(number[1..]) }
}

pub proof fn of_trimmed(text: Str) {
  claim letters_of(text.trim()) == letters_of(text)

  utf8_chars_trimmed(text, is_letter_code)
}
