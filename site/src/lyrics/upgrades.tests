import ../short_rows { short_rows }

// What a version would have saved. The first had no number.
fn saved_by(version: Int, text: Str, corrections: List<Correction>) -> Text {
  number = if version == 1 { "" } else { "\"stet_version\":{version}," }
  "\{{number}\"text\":{json.quote(text)},\"corrections\":{json.encode(corrections)}}"
}

// Each word of a row is different, so that it can be told by its text.
const names = ["ax", "ex", "ix", "ox", "ux"]

fn with_names(keys: [Str]) -> Text {
  List.filled_by(keys.size, at => keys[at].replace("word", names[at])).join("")
}

// Corrects every word that version 1 sang, and stresses only the one that's named.
fn corrected_in_version_1(text: Str, stressed: Str) -> List<Correction> {
  var corrections = List<Correction>()
  for line, words in text.lines().flat_map(row => renumbering.lines_in_version_1(row)) {
    for at, word in words {
      key = word.key()
      letter = key.bytes.find_where(it => not it.is_digit()) else 0
      corrections.push(Correction {
        spot: Spot { line, word: at },
        letter,
        is_stressed: key.contains(stressed),
      })
    }
  }

  corrections
}

test "in any short row that was saved earlier, each word that's still sung keeps its own correction" {
  set_time_limit(120s)
  keys: List<Str> = ["word ", "R. ", "℟ ", "* ", ": ", "1", "\{", "}"]
  for picks in short_rows(keys, 5) {
    row = with_names(picks)
    text = "{row}\nand end"
    for name in names.filter(it => row.contains(it)).list() + ["end"] {
      lyrics = opened(saved_by(1, text, corrected_in_version_1(text, name)))
      for it in lyrics.syllables() {
        expect (row, lyrics.is_corrected(it), lyrics.is_stressed(it))
          == (row, true, it.text.contains(name))
      }
    }
  }
}

test "an earlier psalm keeps its divisions, and a correction that's hidden in a run-together word" {
  var lyrics = opened(
    `{"text":"{All}\nR. mygood heaven","divisions":{"heaven":[0]},"corrections":[],"waiting":[{"context":{"before":"is","word":"my","after":"shepherd","repeat":0},"letter":1,"is_stressed":true,"holder":{"spot":{"line":1,"word":1},"is_front":false}}]}`
  )
  lyrics.retype("\{All}\nR. my good heaven")
  expect lyrics.corrected() == "0:0:my" and lyrics.syllables().size == 3
}

// Corrects each syllable of `as_read`, which today's reader parts as that version did `text`.
fn expect_each_correction_kept(version: Int, text: Str, as_read: Str) {
  var corrections = List<Correction>()
  for at, it in Lyrics(as_read).syllables() {
    corrections.push(Correction { spot: it.spot, letter: it.vowel, is_stressed: at % 2 == 0 })
  }

  lyrics = opened(saved_by(version, text, corrections))
  expect lyrics.text == text and lyrics.syllables().size == corrections.size
  for at, it in lyrics.syllables() {
    expect (text, lyrics.is_corrected(it), lyrics.is_stressed(it)) == (text, true, at % 2 == 0)
  }
}

// Version 2 read a colon as this one does a semicolon.
test "in any short row that was saved before colons were signs, each word keeps its own correction" {
  set_time_limit(120s)
  keys: List<Str> = ["word", " ", " ; ", ";", "R. ", "*", "1", `{x}`]
  for picks in short_rows(keys, 5) {
    row = with_names(picks)
    if not row.has(';') { continue }
    as_read = "{row}\nand ; end"
    expect_each_correction_kept(2, as_read.replace(";", ":"), as_read)
  }
}

test "a psalm from before colons were signs keeps its divisions, and a hidden correction" {
  var lyrics = opened(
    `{"stet_version":2,"text":"O God : thou art mygood heaven","divisions":{"heaven":[0]},"corrections":[],"waiting":[{"context":{"before":"art","word":"my","after":"heaven","repeat":0},"letter":1,"is_stressed":true,"holder":{"spot":{"line":0,"word":4},"is_front":true}}]}`
  )
  lyrics.retype("O God : thou art my good heaven")
  expect lyrics.corrected() == "1:2:my" and lyrics.syllables().size == 7
}

test "a direction that was half typed before colons were signs can be finished" {
  var earlier = flipped("O God ; thou art my God", 4)
  earlier.retype(`{All ; O God ; thou art my God`)
  var lyrics = opened(saved_by(2, earlier.text.replace(";", ":"), earlier.corrections))
  expect lyrics.corrected() == "2:2:my"
  lyrics.retype(`{All :} O God : thou art my God`)
  expect lyrics.corrected() == "1:2:my"
}

// Each tab stands for a space that version 3 read where none was typed.
test "in any short row that version 3 saved, each word keeps its own correction" {
  set_time_limit(120s)
  keys: List<Str> = ["word", " ", ":", "R. ", "1", "\{x}\t", "\n}"]
  for picks in short_rows(keys, 5) {
    as_read = "{with_names(picks)} and\nend"
    expect_each_correction_kept(3, as_read.replace("\t", ""), as_read)
  }
}

// An earlier version read the "b" of "1b" as a word, as this one does a "z".
test "whichever version saved a number's letter as a word, the other words keep their corrections" {
  row = each("1z ax ex", "1z. ax ; ex", "1z\nax", "1z * ax R.", `{ix} 1z ax`, "1z z ax", "R. 1z ax")
  text = "{row}\n2z ox\nend"
  for name in ["ax", "ox", "end"] {
    first = corrected_in_version_1(text, name)
    later = opened(saved_by(1, text, first)).corrections
    for (version, corrections) in [(1, first), (2, later), (3, later)] {
      lyrics = opened(saved_by(version, text.replace("z", "b"), corrections))
      expect lyrics.syllables().size == lyrics.corrections.size
      for it in lyrics.syllables() {
        expect (row, lyrics.is_corrected(it), lyrics.is_stressed(it))
          == (row, true, it.text == name)
      }
    }
  }
}

// The page saved this with "my" and "we" corrected, as "good" and a direction were being typed.
const half_typed = `{"stet_version":3,"text":"1b O Lord{x}: thou art goodmy God {Selah}\n{Alland we thank thee {Selah}","divisions":{},"corrections":[],"waiting":[{"context":{"before":"art","word":"my","after":"god","repeat":0},"letter":1,"is_stressed":true,"holder":{"spot":{"line":1,"word":2},"is_front":false}},{"context":{"before":"and","word":"we","after":"thank","repeat":0},"letter":1,"is_stressed":true}],"checkpoint":{"text":"1b O Lord{x}: thou art goodmy God {Selah}\nand we thank thee {Selah}","corrections":[{"spot":{"line":2,"word":1},"letter":1,"is_stressed":true}],"waiting":[{"context":{"before":"art","word":"my","after":"god","repeat":0},"letter":1,"is_stressed":true,"holder":{"spot":{"line":1,"word":2},"is_front":false}}]}}`

test "a word and a direction that were half typed in version 3 can be finished" {
  var lyrics = opened(half_typed)
  lyrics.type_keys(27, " ")
  lyrics.type_keys(47, "}")
  expect lyrics.corrected() == "0:5:my 1:1:we"
}
