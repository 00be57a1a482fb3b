import unicode
import ../short_rows { short_rows }

fn signs(text: Str) -> Text {
  lines(text).map(line => "{line.keys().join(" ")}{line.part.sign}").join("/")
}

fn typed(line: Line) -> Text {
  line.words.map(word => "{word.before}{word.letters.join("")}{word.after}").join("")
}

test "lines go in pairs, and a blank line starts again" {
  expect signs("a\nb\nc\nd") == "a*/b/c*/d"
  expect signs("a\n \nb\r\nc\r\n\r\n") == "a/b*/c"
  expect lines("a\nb\n\n\nc").map(line => line.opens_stanza) == [true, false, true]
  expect signs("") == "" and signs(" *\n—\n12") == ""
}

test "a stanza with an odd line ends in a verse of three" {
  expect signs("a\nb\nc") == "a†/b*/c"
  expect signs("a\nb\nc\nd\ne") == "a*/b/c†/d*/e"
}

test "a typed sign decides, even in the middle of a row" {
  expect signs("a * b\nc *\nd") == "a*/b/c*/d"
  expect signs("a +\nb\nc\nd\ne") == "a†/b*/c/d*/e"
  expect signs("a\nb *\nc\nd\ne") == "a†/b*/c/d*/e"
  expect signs("a\nb\nc *\nd") == "a*/b/c*/d"
}

test "a colon that stands alone is a typed *, between spaces of any kind" {
  space = each(" ", "\t", "\u{a0}", "\u{2009}", "\u{202f}", "\u{3000}", "\u{feff}", " \u{a0}")
  expect lines("a{space}:{space}b\r\nc{space}:\r\nd{space}:{space}\n{space}: e{space}:")
    == lines("a * b\nc *\nd *\n* e *")
  expect signs("R.{space}a{space}:{space}b{space}:{space}R.") == "a*/b*"
}

test "a colon that touches anything, or is its row's first character, is punctuation" {
  row = each("a: b", "a :b", "a:b", "a :: b", "a ,: b", "a :” b", "a b:", ": a", "a :\u{301} b")
  expect lines(row).map(typed) == [row]
  expect lines("1: a *: b :† c").map(typed) == [": a:", "b :", "c"]
}

test "a colon straight after a direction is punctuation, and one inside it is plain text" {
  expect lines(`{x}: a{x}:{y}b {c : d} e: {x} f {x}: g`).map(typed) == [": a: b e: f : g"]
  expect lines(`{x} : a{x} :{y}b :{x}{y} c`) == lines("* a * b * c")
  expect signs(`R.{All}: a`) == "a"
  expect rows.read(`{Cantor : softly} a`).directions.map(it => it.text) == ["Cantor : softly"]
  expect signs(`{a : b`) == "a*/b"
}

// Types a row over by hand, with "*" for a colon that stands alone and ";" for any other.
fn retyped_by_hand(keys: [Str]) -> Text {
  is_space = List.filled_by(keys.size, at => keys[at] == " " or keys[at].starts_with("\{"))
  var row = ""
  for at, key in keys {
    // Directions don't part a colon from its word.
    touched = keys[..at].last_where(it => not it.starts_with("\{")) else ""
    if key == ":" and touched is "a" | "1" { row = row.cut_last_text(touched).0 + touched }
    is_alone = at > 0 and keys[at - 1] == " " and (at == keys.size - 1 or is_space[at + 1])
    row.add(if key != ":" { key } else if is_alone { "*" } else { ";" })
  }

  row
}

fn as_shown(text: Str) -> List<(Text, Part, Bool, Text)> {
  lines(text).map(it => (it.number, it.part, it.opens_stanza, typed(it).replace(":", ";")))
}

test "any short row is read as it is with a * typed for each colon that stands alone" {
  set_time_limit(120s)
  keys: List<Str> = ["a", " ", ":", "†", "“", "1", "R.", `{ : }`]
  for row in short_rows(keys, 5) {
    if not row.has(":") { continue }
    expect as_shown("b\n{row.join("")}\n2 c\nd") == as_shown("b\n{retyped_by_hand(row)}\n2 c\nd")
  }
}

test "a number starts a verse, whose lines are paired by themselves" {
  expect signs("9 a\nb\nc\n10 d\ne") == "a†/b*/c/d*/e"
  expect signs("a\nb\nc\n2 d\ne\nf") == "a†/b*/c/d†/e*/f"
  expect signs("1\na\nb\nc\n2\nd\ne") == "a†/b*/c/d*/e"
}

test "a verse of one line runs on, or joins the one before if it's the stanza's last" {
  expect signs("1 a\nb\n2 c\n3 d\ne") == "a*/b/c†/d*/e"
  expect signs("1 a\nb\nc\n2 d") == "a*/b/c*/d"
  expect signs("1 a\n2 b\n3 c\n4 d") == "a*/b/c*/d"
  expect signs("1 a\n2 b\n3 c\n4 d\n5 e") == "a*/b/c†/d*/e"
}

test "a number doesn't start a verse just after a typed sign" {
  expect signs("1 Praise the Lord,\npraise him in the heights *\n2 praise him, all his angels.")
    == "praise the lord†/praise him in the heights*/praise him all his angels"
  expect signs("1 a\nb *\n2 c\nd\ne") == "a†/b*/c/d*/e"
}

data Row { has_number: Bool, sign: Text }

// A plain model of where verses begin.
fn in_verses(stanza: [Row]) -> List<List<Row>> {
  var verses = List<List<Row>>(), verse = List<Row>()
  for row in stanza {
    if row.has_number and verse.size > 1 and verse[verse.size - 1].sign.is_empty() {
      verses.push(replace(edit verse, []))
    }

    verse.push(row)
  }

  if verse.size == 1 and edit verses.last() is some(before) {
    before.append(verse)
  } else {
    verses.push(verse)
  }

  verses
}

fn expect_paired_by_verse(stanza: [Row]) {
  text = stanza.map(row => "{if row.has_number { "7 " } else { "" }}a{row.sign}").join("\n")
  apart = in_verses(stanza).map(verse => signs(verse.map(row => "a{row.sign}").join("\n")))
  expect signs(text) == apart.join("/")
  expect lines(text).count(line => line.opens_stanza) == 1
}

test "each verse of any short stanza is sung as it would be alone, with no number" {
  set_time_limit(120s)
  (endings, longest) = each((["", "*", "†"].list(), 5), ([""].list(), 10))
  kinds = endings.flat_map(sign => [false, true].map(has_number => Row { has_number, sign }))
  for stanza in short_rows(kinds, longest) { expect_paired_by_verse(stanza) }
}

test "a verse's number is kept apart from its words" {
  found = lines("1 The Lord\n2. is\n3my\n4\nshepherd 5\n10,000 times")
  expect found.map(line => line.number) == ["1", "2", "3", "4", ""]
  expect found.map(typed) == ["The Lord", "is", "my", "shepherd 5", "10,000 times"]
}

test "a cue isn't sung, and ends its stanza" {
  cue = each("R.", "℟", "℟.", "(R.)", "(℟)", "(℟.)")
  expect signs("a\n{cue}\nb\nc") == "a/b*/c" and signs("a\nb\nc\t{cue} \nd") == "a†/b*/c/d"
  expect lines("a; {cue}\n{cue} {cue}\n{cue} —\n{cue} b * {cue}").map(typed) == ["a;", "b"]
}

test "an R. that isn't first or last in its row, or touches something else, is a word" {
  for row in [
    "a R. b", "1 R. a", "R.a", "a*R.", "R., a", "a R", "a r.", "[R.] a", "(R. a)", "a R.)",
  ] {
    expect lines(row).flat_map(line => line.keys()).has("r")
  }

  expect signs("R. R. R.") == "r" and lines("a ℟ b\nc℟").map(typed) == ["a ℟ b", "c℟"]
}

test "a response is a stanza of one row, which only its signs divide" {
  expect signs("a\nR. b\nc\nd") == "a/b/c*/d"
  expect signs("a\nb\nR. c † d * e\nf") == "a*/b/c†/d*/e/f"
  expect lines("a\nR. b * c\nd").map(line => line.opens_stanza) == [true, true, false, true]
}

test "a response has no verse number, and takes none from the row before" {
  found = lines("2\nR. 1 a\n3 R.\nb\n4\nR. c\nd")
  expect found.map(line => line.number) == ["", "3", "", "4"]
  expect found.map(line => line.needs_spelling_out()) == [true, false, false, false]
}

test "a direction runs from a brace to the next closing one in its row, and isn't sung" {
  expect lines(`{Softly} 1 a{b * 2 & R.}c {{d} e} {f`).map(typed) == [`a c e} {f`]
  expect lines("a \{b\nc} d [e] Selah").map(typed) == [`a {b`, `c} d [e] Selah`]
  expect lines(`{Softly} 1 a {2 &}`).map(line => (line.number, line.needs_spelling_out()))
    == [("1", false)]
}

test "a row of directions alone doesn't end a stanza" {
  expect signs("a\n\{All *} \{R.}\nb") == "a*/b" and signs("a\n\{}\nb") == "a*/b"
  expect signs("a\n\{All} R.\nb") == "a/b" and signs("a\n\{All}\n\nb") == "a/b"
}

test "any short row is read as if its directions were spaces" {
  set_time_limit(120s)
  direction = `{R. 2 * & {a}`
  keys: List<Str> = ["a", " ", "*", ",", "1", "R.", direction]
  for picks in short_rows(keys, 5) {
    row = picks.join("")
    spaced = row.replace(direction, " ")
    if spaced.is_blank() { continue }
    expect lines("b\n{row}\nc") == lines("b\n{spaced}\nc")
  }
}

test "punctuation stays with the nearer word, and an apostrophe inside one" {
  words = lines("“Name’s sake” — 'loving-kindness!'")[0].words
  expect words.map(word => word.key()) == ["name's", "sake", "loving", "kindness"]
  expect words.map(word => word.before) == ["“", "", "'", ""]
  expect words.map(word => word.after) == [" ", "” — ", "-", "!'"]
}

test "punctuation after a sign goes with the word before, unless it touches the next" {
  expect lines("a*;\nb").map(typed) == ["a;", "b"]
  expect lines("a †;” b, + — (c * d)").map(typed) == ["a;”", "b, —", "(c", "d)"]
  expect lines("a*; “b *;c").map(typed) == ["a;", "“b", ";c"]
  expect lines("a*;†” b").map(typed) == ["a;”", "b"] and signs("a*;†” b") == "a*/b"
}

test "punctuation stays in its own row, which is left off if it has no word" {
  expect lines("a *\n;\n* &\n— b").map(typed) == ["a", "— b"]
  expect lines("a\n“* b").map(typed) == ["a", "“ b"]
}

test "a line reads back as it was typed" (picks: List<u8>) {
  pieces = ["a", "Lord", "e\u{300}", "é", "'", "’", "-", " ", "\t", ",", "“", "שלום", "🙏", "7"]
  row = "O{picks.map(pick => pieces[Int(pick) % pieces.size]).join("")}"
  expect lines(row).map(typed) == [unicode.words(row).join(" ")]
}

// What each line of a row shows, apart from spaces. This reads it a character at a time.
fn modeled_lines(row: [Str]) -> List<Text> {
  var shown: List<Text> = [""], has_word = false, is_after_sign = false, touching = ""
  for key in row {
    if key == "a" and is_after_sign { shown.push("") }
    if key is "a" | " " | "*" | "†" {
      shown[shown.size - 1].add(replace(edit touching, ""))
    } else {
      touching.add(key)
    }

    if key == "a" {
      shown[shown.size - 1].add(key)
      (has_word, is_after_sign) = (true, false)
    }

    if key is "*" | "†" { is_after_sign = has_word }
  }

  shown[shown.size - 1].add(touching)
  if has_word { shown } else { [] }
}

test "any short row with a word shows all its punctuation, each mark on the line that it belongs to" {
  set_time_limit(120s)
  keys: List<Str> = ["a", " ", "*", "†", ";", "“"]
  for row in short_rows(keys, 6) {
    expect lines(row.join("")).map(line => typed(line).replace(" ", "")) == modeled_lines(row)
  }
}

type Typed = word(u8) | gap(u8) | sign(Bool) | new_row(has_number: Bool)

// The claim on `read` is about letters. This is about where one word ends and the next begins.
test "typed words are read as those words, whatever comes between them" (typing: List<Typed>) {
  words = ["O", "Lord", "name’s", "crowne\u{300}d", "é", "שלום", "x7", "𐌰𐌽𐌳"]
  gaps = [", ", "-", "—", "\t", "\u{a0}", "\u{feff}", " ' ", " (", "” ", "🙏", "\r", "\n\n"]
  var text = "", expected = List<Text>()
  for step in typing {
    match step {
      :word(pick) => {
        word = words[Int(pick) % words.size]
        text.add("{word}{gaps[Int(pick) / words.size % gaps.size]}")
        expected.push(word)
      }
      :gap(pick) => text.add(gaps[Int(pick) % gaps.size])
      :sign(is_flex) => text.add(if is_flex { "†" } else { "*" })
      :new_row(has_number) => text.add(if has_number { "\n12. " } else { "\r\n" })
    }
  }

  expect lines(text).flat_map(line => line.words.map(word => word.letters.join(""))) == expected
}

test "in any short row, a letter is in the verse number just where the lectionary means it to be" {
  set_time_limit(120s)
  keys: List<Str> = ["1", "a", "e", "f", "A", " ", ".", ",", "*"]
  for picks in short_rows(keys, 5) {
    row = picks.join("").trim()
    digits = row.bytes.skip(0, ascii_set("1"))
    (letter, next) = (row.get(digits) else ' ', row.get(digits + 1) else ' ')
    found = lines("x\ny\nz\n{row}\nv\nw")
    if digits == 0 or letter is not 'a' | 'e' or next is not ' ' | '.' {
      expect (row, found.all(it => it.number.bytes.all(byte => byte.is_digit()))) == (row, true)
    } else {
      plain = lines("x\ny\nz\n7.{row[min(digits + 2, row.size)..].replace(",", ";")}\nv\nw")
      expect found.map(it => (it.number, it.part, typed(it).replace(",", ";")))
        == plain.map(it => (it.number.replace("7", row[..digits + 1]), it.part, typed(it)))
    }
  }
}
