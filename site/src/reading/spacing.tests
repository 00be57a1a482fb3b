test "every kind of space parts words" {
  for code in 0..0x10000 {
    c = Char.of(code) else continue
    row = "{c}a{c} {c}b{c}c{c}"
    expect with_single_spaces(row) == unicode.words(row).join(" ")
  }
}
