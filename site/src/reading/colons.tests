import ../short_rows { short_rows }
import ../tune { Part }
import ./rows
import ./verses { lines, signs, typed }

test "a colon that stands alone is a typed *, between spaces of any kind" {
  space = each(" ", "\t", "\u{a0}", "\u{2009}", "\u{202f}", "\u{3000}", "\u{feff}", " \u{a0}")
  expect lines("a{space}:{space}b\r\nc{space}:\r\nd{space}:{space}\n{space}: e{space}:")
    == lines("a * b\nc *\nd *\n* e *")
  expect signs("R.{space}a{space}:{space}b{space}:{space}R.") == "a*/b*"
}

test "a colon that touches anything, or is its row's first character, is punctuation" {
  row = each("a: b", "a :b", "a:b", "a :: b", "a ,: b", "a :” b", "a b:", ": a", "a :\u{301} b")
  expect lines(row).map(typed) == [row]
  expect lines("1: a *: b :† c").map(typed) == [": a:", "b :", "c"]
}

test "a colon straight after a direction is punctuation, and one inside it is plain text" {
  expect lines(`{x}: a{x}:{y}b {c : d} e: {x} f {x}: g`).map(typed) == [": a: b e: f : g"]
  expect lines(`{x} : a{x} :{y}b :{x}{y} c`) == lines("* a * b * c")
  expect signs(`R.{All}: a`) == "a"
  expect rows.read(`{Cantor : softly} a`).directions.map(it => it.text) == ["Cantor : softly"]
  expect signs(`{a : b`) == "a*/b"
}

// Types a row over by hand, with "*" for a colon that stands alone and ";" for any other.
fn retyped_by_hand(keys: [Str]) -> Text {
  is_space = List.filled_by(keys.size, at => keys[at] == " " or keys[at].starts_with("\{"))
  var row = ""
  for at, key in keys {
    // Directions don't part a colon from its word.
    touched = keys[..at].last_where(it => not it.starts_with("\{")) else ""
    if key == ":" and touched is "a" | "1" { row = row.cut_last_text(touched).0 + touched }
    is_alone = at > 0 and keys[at - 1] == " " and (at == keys.size - 1 or is_space[at + 1])
    row.add(if key != ":" { key } else if is_alone { "*" } else { ";" })
  }

  row
}

fn as_shown(text: Str) -> List<(Text, Part, Bool, Text)> {
  lines(text).map(it => (it.number, it.part, it.opens_stanza, typed(it).replace(":", ";")))
}

test "any short row is read as it is with a * typed for each colon that stands alone" {
  set_time_limit(120s)
  keys: List<Str> = ["a", " ", ":", "†", "“", "1", "R.", `{ : }`]
  for row in short_rows(keys, 5) {
    if not row.has(":") { continue }
    expect as_shown("b\n{row.join("")}\n2 c\nd") == as_shown("b\n{retyped_by_hand(row)}\n2 c\nd")
  }
}
