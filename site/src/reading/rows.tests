import ../short_rows { short_rows }
import ../syllables
import ./verses { lines, signs, typed }

test "an R. that isn't first or last in its row, or touches something else, is a word" {
  for row in [
    "a R. b", "1 R. a", "R.a", "a*R.", "R., a", "a R", "a r.", "[R.] a", "(R. a)", "a R.)",
  ] {
    expect lines(row).flat_map(line => line.keys()).has("r")
  }

  expect signs("R. R. R.") == "r" and lines("a ℟ b\nc℟").map(typed) == ["a ℟ b", "c℟"]
}

test "a direction runs from a brace to the next closing one in its row, and isn't sung" {
  expect lines(`{Softly} 1 a{b * 2 & R.}c {{d} e} {f`).map(typed) == [`a c e} {f`]
  expect lines("a \{b\nc} d [e] Selah").map(typed) == [`a {b`, `c} d [e] Selah`]
  expect lines(`{Softly} 1 a {2 &}`).map(line => (line.number, line.needs_spelling_out()))
    == [("1", false)]
}

test "any short row is read as if its directions were spaces" {
  set_time_limit(120s)
  direction = `{R. 2 * & {a}`
  keys: List<Str> = ["a", " ", "*", ",", "1", "R.", direction]
  for picks in short_rows(keys, 5) {
    row = picks.join("")
    spaced = row.replace(direction, " ")
    if spaced.is_blank() { continue }
    expect lines("b\n{row}\nc") == lines("b\n{spaced}\nc")
  }
}

// Each line's number, its part of the tune, and its syllables with their stresses.
fn as_sung(text: Str) -> List<Text> {
  lines(text).map(line => {
    found = syllables.of_line(line, 0, Map())
      .map(it => "{it.text}{if it.seems_stressed { "'" } else { "" }}")
    "{line.number} {line.part.name} {found.join(" ")}"
  })
}

test "in any short row, a direction at a space or between a word and its colon changes no notes" {
  set_time_limit(120s)
  keys: List<Str> = ["still", " ", ":", "*", "R.", "1", `{y}`]
  for row in short_rows(keys, 5) {
    for at in 1..row.size {
      takes_colons_space = row[at - 1] == " " and row[at] == ":"
      is_between = row[at - 1] == " " or row[at] == " " or row[at - 1..=at] == ["still", ":"]
      if takes_colons_space or not is_between { continue }
      (before, after) = (row[..at].join(""), "{row[at..].join("")}waters\nand end")
      expect (before, after, as_sung("Lord {before}\{x}{after}"))
        == (before, after, as_sung("Lord {before}{after}"))
    }
  }
}
