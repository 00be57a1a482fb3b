// Gives each line's words and the sign of its part, as in "a*/b".
pub fn signs(text: Str) -> Text {
  lines(text).map(line => "{line.keys().join(" ")}{line.part.sign}").join("/")
}

// Gives a line's words with their punctuation.
pub fn typed(line: Line) -> Text {
  line.words.map(word => "{word.before}{word.letters.join("")}{word.after}").join("")
}

test "a cue isn't sung, and ends its stanza" {
  cue = each("R.", "℟", "℟.", "(R.)", "(℟)", "(℟.)")
  expect signs("a\n{cue}\nb\nc") == "a/b*/c" and signs("a\nb\nc\t{cue} \nd") == "a†/b*/c/d"
  expect lines("a; {cue}\n{cue} {cue}\n{cue} —\n{cue} b * {cue}").map(typed) == ["a;", "b"]
}

test "a response is a stanza of one row, which only its signs divide" {
  expect signs("a\nR. b\nc\nd") == "a/b/c*/d"
  expect signs("a\nb\nR. c † d * e\nf") == "a*/b/c†/d*/e/f"
  expect lines("a\nR. b * c\nd").map(line => line.opens_stanza) == [true, true, false, true]
}

test "a response has no verse number, and takes none from the row before" {
  found = lines("2\nR. 1 a\n3 R.\nb\n4\nR. c\nd")
  expect found.map(line => line.number) == ["", "3", "", "4"]
  expect found.map(line => line.needs_spelling_out()) == [true, false, false, false]
}

test "a row of directions alone doesn't end a stanza" {
  expect signs("a\n\{All *} \{R.}\nb") == "a*/b" and signs("a\n\{}\nb") == "a*/b"
  expect signs("a\n\{All} R.\nb") == "a/b" and signs("a\n\{All}\n\nb") == "a/b"
}
