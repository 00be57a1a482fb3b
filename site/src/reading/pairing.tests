import ../short_rows { short_rows }
import ./verses { lines, signs }

test "lines go in pairs, and a blank line starts again" {
  expect signs("a\nb\nc\nd") == "a*/b/c*/d"
  expect signs("a\n \nb\r\nc\r\n\r\n") == "a/b*/c"
  expect lines("a\nb\n\n\nc").map(line => line.opens_stanza) == [true, false, true]
  expect signs("") == "" and signs(" *\n—\n12") == ""
}

test "a stanza with an odd line ends in a verse of three" {
  expect signs("a\nb\nc") == "a†/b*/c"
  expect signs("a\nb\nc\nd\ne") == "a*/b/c†/d*/e"
}

test "a typed sign decides, even in the middle of a row" {
  expect signs("a * b\nc *\nd") == "a*/b/c*/d"
  expect signs("a +\nb\nc\nd\ne") == "a†/b*/c/d*/e"
  expect signs("a\nb *\nc\nd\ne") == "a†/b*/c/d*/e"
  expect signs("a\nb\nc *\nd") == "a*/b/c*/d"
}

test "a number starts a verse, whose lines are paired by themselves" {
  expect signs("9 a\nb\nc\n10 d\ne") == "a†/b*/c/d*/e"
  expect signs("a\nb\nc\n2 d\ne\nf") == "a†/b*/c/d†/e*/f"
  expect signs("1\na\nb\nc\n2\nd\ne") == "a†/b*/c/d*/e"
}

test "a verse of one line runs on, or joins the one before if it's the stanza's last" {
  expect signs("1 a\nb\n2 c\n3 d\ne") == "a*/b/c†/d*/e"
  expect signs("1 a\nb\nc\n2 d") == "a*/b/c*/d"
  expect signs("1 a\n2 b\n3 c\n4 d") == "a*/b/c*/d"
  expect signs("1 a\n2 b\n3 c\n4 d\n5 e") == "a*/b/c†/d*/e"
}

test "a number doesn't start a verse just after a typed sign" {
  expect signs("1 Praise the Lord,\npraise him in the heights *\n2 praise him, all his angels.")
    == "praise the lord†/praise him in the heights*/praise him all his angels"
  expect signs("1 a\nb *\n2 c\nd\ne") == "a†/b*/c/d*/e"
}

data Row { has_number: Bool, sign: Text }

// A plain model of where verses begin.
fn in_verses(stanza: [Row]) -> List<List<Row>> {
  var verses = List<List<Row>>(), verse = List<Row>()
  for row in stanza {
    if row.has_number and verse.size > 1 and verse[verse.size - 1].sign.is_empty() {
      verses.push(replace(edit verse, []))
    }

    verse.push(row)
  }

  if verse.size == 1 and edit verses.last() is some(before) {
    before.append(verse)
  } else {
    verses.push(verse)
  }

  verses
}

fn expect_paired_by_verse(stanza: [Row]) {
  text = stanza.map(row => "{if row.has_number { "7 " } else { "" }}a{row.sign}").join("\n")
  apart = in_verses(stanza).map(verse => signs(verse.map(row => "a{row.sign}").join("\n")))
  expect signs(text) == apart.join("/")
  expect lines(text).count(line => line.opens_stanza) == 1
}

test "each verse of any short stanza is sung as it would be alone, with no number" {
  set_time_limit(120s)
  (endings, longest) = each((["", "*", "†"].list(), 5), ([""].list(), 10))
  kinds = endings.flat_map(sign => [false, true].map(has_number => Row { has_number, sign }))
  for stanza in short_rows(kinds, longest) { expect_paired_by_verse(stanza) }
}
