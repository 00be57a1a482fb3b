import ../short_rows { short_rows }

test "in any short row, each sung word is found where it was typed" {
  set_time_limit(120s)
  keys: List<Str> = ["b", " ", "1", " R.", " : ", `{b é}`, "\r\n", "R"]
  for picks in short_rows(keys, 5) {
    text = picks.join("")
    reading = verses.read(text)
    for line, extents in of_lines(reading, text) {
      expect extents.size == reading.lines[line].words.size
      for at, it in extents {
        // Changing the letters there changes that word.
        expect text[it.from..it.to] == reading.lines[line].words[at].letters.join("")
        changed = verses.lines("{text[..it.from]}z{text[it.to..]}").flat_map(other => other.keys())
        expect (text, changed[reading.lines[..line].sum(other => other.words.size) + at])
          == (text, "z")
      }
    }
  }
}
