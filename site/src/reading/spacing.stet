// Tidies the characters that can't be seen: hints about breaking lines, and spaces of every kind.
import unicode
import ./letters { letters_of }

spec fn is_seen(code: Int) -> Bool { code != 0xad and code != 0x2060 }

// Pasted text may have soft hyphens and word joiners, which can't be seen and would part a word.
pub fn without_hints(text: Str) -> Text {
  claim letters_of(result) == letters_of(text)

  // Nothing else is rewritten, so a colon or a sign stays just as it was typed.
  claim utf8_chars(result) == utf8_chars(text).filter(is_seen)

  var plain = ""
  for c in text.chars {
    invariant letters_of(plain) + letters_of(_rest) == letters_of(text)
    invariant utf8_chars(plain) + utf8_chars(_rest).filter(is_seen)
      == utf8_chars(text).filter(is_seen)

    proof utf8_push(plain, Int(c))

    if c is not '\u{ad}' | '\u{2060}' { push(edit plain, c) }
  }

  plain
}

pub fn is_any_space(c: Char) -> Bool { c.is_space() or c == '\u{feff}' }

// This gives `unicode.words(row).join(" ")`, which has no claim that it keeps the letters.
pub fn with_single_spaces(row: Str) -> Text {
  claim letters_of(result) == letters_of(row)

  var tidy = "", is_after_space = false
  for c in row.chars {
    invariant letters_of(tidy) + letters_of(_rest) == letters_of(row)

    if is_any_space(c) {
      prove not unicode.is_letter(c)
      is_after_space = true
    } else {
      if is_after_space and not tidy.is_empty() { push(edit tidy, ' ') }
      push(edit tidy, c)
      is_after_space = false
    }
  }

  tidy
}

// Adds a character, and tells a proof what that does to the text's letters.
pub fn push(edit text: Text, c: Char) {
  claim letters_of(text) == letters_of(old text) + if unicode.is_letter(c) { [Int(c)] } else { [] }

  proof letters.of_pushed(text, c)
  text.push_char(c)
}
