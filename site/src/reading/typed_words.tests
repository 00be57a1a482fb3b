import unicode
import ./verses { lines, typed }

test "punctuation stays with the nearer word, and an apostrophe inside one" {
  words = lines("“Name’s sake” — 'loving-kindness!'")[0].words
  expect words.map(word => word.key()) == ["name's", "sake", "loving", "kindness"]
  expect words.map(word => word.before) == ["“", "", "'", ""]
  expect words.map(word => word.after) == [" ", "” — ", "-", "!'"]
}

test "a line reads back as it was typed" (picks: List<u8>) {
  pieces = ["a", "Lord", "e\u{300}", "é", "'", "’", "-", " ", "\t", ",", "“", "שלום", "🙏", "7"]
  row = "O{picks.map(pick => pieces[Int(pick) % pieces.size]).join("")}"
  expect lines(row).map(typed) == [unicode.words(row).join(" ")]
}

type Typed = word(u8) | gap(u8) | sign(Bool) | new_row(has_number: Bool)

// The claim on `read` is about letters. This is about where one word ends and the next begins.
test "typed words are read as those words, whatever comes between them" (typing: List<Typed>) {
  words = ["O", "Lord", "name’s", "crowne\u{300}d", "é", "שלום", "x7", "𐌰𐌽𐌳"]
  gaps = [", ", "-", "—", "\t", "\u{a0}", "\u{feff}", " ' ", " (", "” ", "🙏", "\r", "\n\n"]
  var text = "", expected = List<Text>()
  for step in typing {
    match step {
      :word(pick) => {
        word = words[Int(pick) % words.size]
        text.add("{word}{gaps[Int(pick) / words.size % gaps.size]}")
        expected.push(word)
      }
      :gap(pick) => text.add(gaps[Int(pick) % gaps.size])
      :sign(is_flex) => text.add(if is_flex { "†" } else { "*" })
      :new_row(has_number) => text.add(if has_number { "\n12. " } else { "\r\n" })
    }
  }

  expect lines(text).flat_map(line => line.words.map(word => word.letters.join(""))) == expected
}
