import ../short_rows { short_rows }
import ./verses { lines, typed }

test "a verse's number is kept apart from its words" {
  found = lines("1 The Lord\n2. is\n3my\n4\nshepherd 5\n10,000 times")
  expect found.map(line => line.number) == ["1", "2", "3", "4", ""]
  expect found.map(typed) == ["The Lord", "is", "my", "shepherd 5", "10,000 times"]
}

test "in any short row, a letter is in the verse number just where the lectionary means it to be" {
  set_time_limit(120s)
  keys: List<Str> = ["1", "a", "e", "f", "A", " ", ".", ",", "*"]
  for picks in short_rows(keys, 5) {
    row = picks.join("").trim()
    digits = row.bytes.skip(0, ascii_set("1"))
    (letter, next) = (row.get(digits) else ' ', row.get(digits + 1) else ' ')
    found = lines("x\ny\nz\n{row}\nv\nw")
    if digits == 0 or letter is not 'a' | 'e' or next is not ' ' | '.' {
      expect (row, found.all(it => it.number.bytes.all(byte => byte.is_digit()))) == (row, true)
    } else {
      plain = lines("x\ny\nz\n7.{row[min(digits + 2, row.size)..].replace(",", ";")}\nv\nw")
      expect found.map(it => (it.number, it.part, typed(it).replace(",", ";")))
        == plain.map(it => (it.number.replace("7", row[..digits + 1]), it.part, typed(it)))
    }
  }
}
