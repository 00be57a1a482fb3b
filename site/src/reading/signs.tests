import ../short_rows { short_rows }
import ./verses { lines, signs, typed }

test "punctuation after a sign goes with the word before, unless it touches the next" {
  expect lines("a*;\nb").map(typed) == ["a;", "b"]
  expect lines("a †;” b, + — (c * d)").map(typed) == ["a;”", "b, —", "(c", "d)"]
  expect lines("a*; “b *;c").map(typed) == ["a;", "“b", ";c"]
  expect lines("a*;†” b").map(typed) == ["a;”", "b"] and signs("a*;†” b") == "a*/b"
}

test "punctuation stays in its own row, which is left off if it has no word" {
  expect lines("a *\n;\n* &\n— b").map(typed) == ["a", "— b"]
  expect lines("a\n“* b").map(typed) == ["a", "“ b"]
}

// What each line of a row shows, apart from spaces. This reads it a character at a time.
fn modeled_lines(row: [Str]) -> List<Text> {
  var shown: List<Text> = [""], has_word = false, is_after_sign = false, touching = ""
  for key in row {
    if key == "a" and is_after_sign { shown.push("") }
    if key is "a" | " " | "*" | "†" {
      shown[shown.size - 1].add(replace(edit touching, ""))
    } else {
      touching.add(key)
    }

    if key == "a" {
      shown[shown.size - 1].add(key)
      (has_word, is_after_sign) = (true, false)
    }

    if key is "*" | "†" { is_after_sign = has_word }
  }

  shown[shown.size - 1].add(touching)
  if has_word { shown } else { [] }
}

test "any short row with a word shows all its punctuation, each mark on the line that it belongs to" {
  set_time_limit(120s)
  keys: List<Str> = ["a", " ", "*", "†", ";", "“"]
  for row in short_rows(keys, 6) {
    expect lines(row.join("")).map(line => typed(line).replace(" ", "")) == modeled_lines(row)
  }
}
