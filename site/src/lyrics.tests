// The tests of clicks, and the steps that they share with those in lyrics/.

fn Lyrics.syllables(self) -> List<Syllable> {
  var all = List<Syllable>()
  for index, line in verses.lines(@text) { all.append(syllables.of_line(line, index, @divisions)) }
  all
}

// Lists the corrected syllables as "line:word:syllable".
fn Lyrics.corrected(self) -> Text {
  @syllables()
    .filter(it => @is_corrected(it))
    .map(it => "{it.spot.line}:{it.spot.word}:{it.text}")
    .join(" ")
}

fn flipped(text: Str, at: Int) -> Lyrics {
  var lyrics = Lyrics(text)
  lyrics.flip_stress(lyrics.syllables()[at])
  lyrics
}

// Where the correction to the syllable `at` has got to after each of the edits.
fn followed(text: Str, at: Int, edits: [Str]) -> List<Text> {
  var lyrics = flipped(text, at), places = List<Text>()
  for edited in edits {
    lyrics.retype(edited)
    places.push(lyrics.corrected())
  }

  places
}

// Gives each line's syllables, with ' after a stress and ! after a correction.
fn Lyrics.scanned(self) -> Text {
  @syllables()
    .map(it => {
      marks = "{if @is_stressed(it) { "'" } else { "" }}{if @is_corrected(it) { "!" } else { "" }}"
      "{it.spot.line}:{it.text}{marks}"
    })
    .join(" ")
}

// Selects `from..to`, and puts these words in its place.
fn Lyrics.paste(edit self, from: Int, to: Int, words: Str) {
  @retype("{@text[..from]}{words}{@text[to..]}", typed: Extent { from, to: from + words.size })
}

fn Lyrics.type_keys(edit self, at: Int, keys: Str) {
  for i in 0..keys.size { @paste(at + i, at + i, keys[i..i + 1]) }
}

fn Lyrics.delete_keys(edit self, from: Int, count: Int, is_backward: Bool) {
  for i in reverse 0..count {
    at = if is_backward { from + i } else { from }
    @paste(at, at + 1, "")
  }
}

data Saved { lyrics: Lyrics }
Saved is Json { is_saved = true }

fn opened(saved: Str) -> Lyrics { json.decode_saved<Saved>("\{\"lyrics\":{saved}}").lyrics }

test "a second flip takes the correction away" {
  var lyrics = flipped("my shepherd", 2)
  expect lyrics.syllables().map(it => lyrics.is_stressed(it)) == [false, true, true]
  lyrics.flip_stress(lyrics.syllables()[2])
  expect lyrics == Lyrics("my shepherd")
}

test "going back to the estimates also forgets the corrections of deleted words" {
  var lyrics = flipped("my shepherd", 2)
  lyrics.retype("my")
  lyrics.forget_corrections()
  lyrics.retype("my shepherd")
  expect lyrics.corrected() == ""
}

test "a correction outlasts a new division of its word" {
  var lyrics = flipped("O heaven", 2)
  lyrics.divide("heaven", [0, 4])
  expect lyrics.corrected() == "0:1:en"
  lyrics.divide("heaven", [0])
  lyrics.divide("heaven", none)
  expect lyrics.corrected() == "0:1:ven"
}
