fn signs(text: Str) -> Text {
  lines(text).map(line => "{line.keys().join(" ")}{line.part.sign}").join("/")
}

fn typed(line: Line) -> Text {
  line.words.map(word => "{word.before}{word.letters.join("")}{word.after}").join("")
}

test "lines go in pairs, and a blank line starts again" {
  expect signs("a\nb\nc\nd") == "a*/b/c*/d"
  expect signs("a\n \nb\r\nc\r\n\r\n") == "a/b*/c"
  expect lines("a\nb\n\n\nc").map(line => line.opens_stanza) == [true, false, true]
  expect signs("") == "" and signs(" *\n—\n12") == ""
}

test "a stanza with an odd line ends in a verse of three" {
  expect signs("a\nb\nc") == "a†/b*/c"
  expect signs("a\nb\nc\nd\ne") == "a*/b/c†/d*/e"
}

test "a typed sign decides, even in the middle of a row" {
  expect signs("a * b\nc *\nd") == "a*/b/c*/d"
  expect signs("a +\nb\nc\nd\ne") == "a†/b*/c/d*/e"
  expect signs("a\nb *\nc\nd\ne") == "a†/b*/c/d*/e"
  expect signs("a\nb\nc *\nd") == "a*/b/c*/d"
}

test "a verse's number is kept apart from its words" {
  found = lines("1 The Lord\n2. is\n3my\n4\nshepherd 5\n10,000 times")
  expect found.map(line => line.number) == ["1", "2", "3", "4", ""]
  expect found.map(typed) == ["The Lord", "is", "my", "shepherd 5", "10,000 times"]
}

test "punctuation stays with the nearer word, and an apostrophe inside one" {
  words = lines("“Name’s sake” — 'loving-kindness!'")[0].words
  expect words.map(word => word.key()) == ["name's", "sake", "loving", "kindness"]
  expect words.map(word => word.before) == ["“", "", "'", ""]
  expect words.map(word => word.after) == [" ", "” — ", "-", "!'"]
}

test "a line reads back as it was typed" (picks: List<u8>) {
  pieces = ["a", "Lord", "e\u{300}", "é", "'", "’", "-", " ", "\t", ",", "“", "שלום", "🙏", "7"]
  row = "O{picks.map(pick => pieces[Int(pick) % pieces.size]).join("")}"
  expect lines(row).map(typed) == [unicode.words(row).join(" ")]
}
