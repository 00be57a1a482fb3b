// Each text has the lines that versions 1, 2, 3 and 4 found in it, as their own code gave them. Its
// last answer holds for any later versions too. The rewrites spell a "b" as "x".
const as_each_version_read: List<(Text, List<Text>)> = [
  ("sing to him\n\n2 O sing, sing", ["sing to him/o sing sing"]),
  ("1 sing * to † him + now", ["sing/to/him/now"]),
  ("sing *; “to *\n;\n* him", ["sing/to/him"]),
  ("3sing\n4.to\n10,000 him\n5\nnow", ["sing/to/10 000 him/now"]),
  ("sing-ing him—now, 'tis l’o’ & 7", ["sing ing him now tis l'o 7"]),
  ("R. sing * to R.\n℟\nhim (R.)", ["r sing/to r/him r", "sing/to/him"]),
  (`{now} 3sing {to * him`, ["now 3sing to/him", "sing to/him"]),
  ("sing : to: him :now", ["sing to him now", "sing to him now", "sing/to him now"]),
  (
    `sing{now}: to {now}: him {now} : O`,
    ["sing now to now him now o", "sing to him o", "sing/to/him/o", "sing to him/o"],
  ),
  (
    "1b sing\n2b. to\n3f him",
    ["x sing/x to/f him", "x sing/x to/f him", "x sing/x to/f him", "sing/to/f him"],
  ),
]

fn lines_as_read_by(version: Int, text: Str) -> List<List<Word>> {
  match version {
    1 => as_in_version_2(text).lines().flat_map(row => lines_in_version_1(row))
    2 => verses.lines(as_in_version_2(text)).map(it => it.words)
    3 => verses.lines(as_in_version_3(text)).map(it => it.words)
    else => verses.lines(text).map(it => it.words)
  }
}

// The other tests of old psalms make them with today's reader, so they would change along with it.
test "today's reader still finds the words where each version saved their corrections" {
  version = each(1..=4)
  for (text, answers) in as_each_version_read {
    found = lines_as_read_by(version, text).map(line => line.map(it => it.key()).join(" "))
    expect (text, found.join("/")) == (text, answers[min(version, answers.size) - 1])
  }
}
