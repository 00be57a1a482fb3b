// Edits beside a corrected word, and over it.
import ../short_rows { short_rows }

test "a correction follows its word as others are typed around it" {
  edits = ["O Lord, MY God!", "Hear\n\nO Lord, my God", "Hear\n\nO Lord\nmy God", "my God"]
  expect followed("Lord my God", 1, edits) == ["0:2:MY", "1:2:my", "2:0:my", "0:0:my"]
}

test "a correction doesn't pass to a word that begins with the same letter" {
  edits = ["but  I will", "but i I will", "but indeed I will"]
  expect followed("but I will", 1, edits) == ["0:1:I", "0:2:I", "0:2:I"]
}

test "a correction finds its word when a revised text is pasted over the old" {
  expect followed("I shall not want", 2, ["It is not so\nand I shall not want"]) == ["1:3:not"]
  expect followed("in him I trust", 1, ["I trust in him"]) == ["0:3:him"]
}

test "a correction stays in its own line of a refrain" {
  refrain = "for ever\nfor ever"
  expect followed(refrain, 3, ["", refrain]) == ["", "1:0:for"]
  expect followed(refrain, 3, ["for ever more\nfor ever"]) == ["1:0:for"]
  expect followed(refrain, 0, ["for ever more\nfor ever"]) == ["0:0:for"]
  expect followed(refrain, 0, ["for ever\nfor ever more"]) == ["0:0:for"]

  var lyrics = flipped("the Lord", 0)
  for (at, words) in [(0, "the\n"), (3, "n")] {
    lyrics.paste(at, at, words)
    expect lyrics.corrected() == "1:0:the"
  }
}

test "a correction doesn't stray into another psalm" {
  expect followed("praise the Lord", 1, ["lift up the gates"]) == [""]
}

test "typing a line, a letter at a time, leaves other lines' corrections" (
  picks: List<u8>,
  place: u8,
) {
  lines = ["praise the Lord", "the Lord is king", "praise him"]
  at = Int(place) % 4
  var lyrics = flipped(lines.join("\n"), 3), typed = "O "
  words = picks.map(pick => ["praise ", "the ", "Lord ", "is ", "king "][Int(pick) % 5])
  for letter in words[..min(words.size, 8)].join("").chars {
    typed.push_char(letter)
    lyrics.retype("{lines[..at].join("\n")}\n{typed}\n{lines[at..].join("\n")}")
    expect lyrics.corrected() == if at <= 1 { "2:0:the" } else { "1:0:the" }
  }
}

// A word of a text, and the space or line break after it.
data Typed { word: Text, gap: Text, is_corrected: Bool }

// Some are alike, or begin or end with another.
table Sample | word: Str {
  i          | "I"
  into       | "in"
  he         | "he"
  the        | "the"
  lord       | "Lord"
}

type Gap = space | line_break
type Side = before | after

// Each is done with the cursor on one side of the word at `at`.
type Editing =
  | add_word(at: u8, Side, Sample, Gap)
  | delete_word(at: u8, Side, is_backward: Bool)
  | retype_gap(at: u8, Gap)

fn Gap.text(self) -> Text {
  if self is :space { " " } else { "\n" }
}

fn written(words: [Typed]) -> Text { words.map(it => "{it.word}{it.gap}").join("") }

// Makes the edit at a stroke in `words`, and a key at a time in `lyrics`.
fn make_edit(edit words: List<Typed>, edit lyrics: Lyrics, editing: Editing) {
  (:add_word(pick, _, _, _) | :delete_word(pick, _, _) | :retype_gap(pick, _)) = editing
  at = Int(pick) % words.size
  start = written(words[..at]).size
  end = start + words[at].word.size
  match editing {
    :add_word(_, :before, sample, gap) => {
      lyrics.type_keys(start, "{sample.word}{gap.text()}")
      words.insert(at, Typed { word: sample.word, gap: gap.text(), is_corrected: false })
    }
    :add_word(_, :after, sample, gap) => {
      lyrics.type_keys(end, "{gap.text()}{sample.word}")
      kept_gap = replace(edit words[at].gap, gap.text())
      words.insert(at + 1, Typed { word: sample.word, gap: kept_gap, is_corrected: false })
    }
    :delete_word(_, side, is_backward) => {
      if words[at].is_corrected or words.size == 1 { return }
      takes_gap_before = side is :before and at > 0
      lyrics.delete_keys(start - Int(takes_gap_before), end - start + 1, is_backward)
      deleted = words.remove(at)
      if takes_gap_before { words[at - 1].gap = deleted.gap }
    }
    :retype_gap(_, gap) => {
      lyrics.delete_keys(end, 1, true)
      lyrics.type_keys(end, gap.text())
      words[at].gap = gap.text()
    }
  }
}

test "whatever is typed or deleted around them, the corrected words are those that were clicked" (
  last: Sample,
  others: List<(Sample, Gap, Bool)>,
  edits: List<Editing>,
) {
  var words = others.map(((sample, gap, is_corrected)) => Typed {
    word: sample.word,
    gap: gap.text(),
    is_corrected,
  })

  words.push(Typed { word: last.word, gap: "\n", is_corrected: true })
  var lyrics = Lyrics(written(words))
  for at, syllable in lyrics.syllables() {
    if words[at].is_corrected { lyrics.flip_stress(syllable) }
  }

  for editing in edits {
    make_edit(edit words, edit lyrics, editing)
    expect lyrics.text == written(words)
    expect lyrics.syllables().map(it => lyrics.is_corrected(it)) == words.map(it => it.is_corrected)
  }
}

test "a colon that's typed or deleted a key at a time leaves a correction on its own word" {
  text = "all all all\nall"
  (word, (at, keys)) = (each(0..4), each((3, " :"), (4, ": "), (7, " :"), (8, ": "), (11, " :")))
  var lyrics = flipped(text, word)
  lyrics.type_keys(at, keys)
  expect lyrics.syllables().map(it => lyrics.is_corrected(it)) == [0, 1, 2, 3].map(it => it == word)
  lyrics.delete_keys(at, keys.size, each(true, false))
  expect lyrics.scanned() == flipped(text, word).scanned()
}

// Every verse of two to four of these words, with or without a colon after its second.
fn short_verses() -> List<Text> {
  var found = List<Text>()
  for words in short_rows(["me", "with", "on"], 4) {
    if words.size > 1 { found.push(words.join(" ")) }
    if words.size > 2 {
      found.push("{words[..2].join(" ")} : {words[2..].join(" ")}")
    }
  }

  found
}

// The word, with each word that's beside it. One that's a line by itself is beside the next lines.
fn phrases(text: Str, spot: Spot) -> List<Text> {
  lines = verses.lines(text).map(it => it.keys())
  (words, at) = if lines[spot.line].size > 1 {
    (lines[spot.line], spot.word)
  } else {
    (lines.flat_map(it => it), lines[..spot.line].sum(it => it.size))
  }

  (before, after) = (words.get(at - 1), words.get(at + 1))
  [before.map(it => "{it} <{words[at]}>"), after.map(it => "<{words[at]}> {it}")].filter_map(
    it => it
  )
}

test "a word that's pasted over passes its correction only to the same word, beside the same word" {
  set_time_limit(120s)
  verse = each("with me", "me with on", "on me : me", "me me : with me")
  for at, syllable in Lyrics(verse).syllables() {
    for other in short_verses() {
      var lyrics = flipped(verse, at)
      lyrics.paste(0, verse.size, other)
      heirs = lyrics.syllables().filter(it => lyrics.is_corrected(it))
      shares = phrases(verse, syllable.spot)
      expect (other, heirs.all(it => phrases(other, it.spot).any(phrase => shares.has(phrase))))
        == (other, true)
      expect heirs.size <= 1
    }
  }
}

test "a word keeps its correction when all that's on one side of it is pasted over" {
  for other in short_verses() {
    var (first, last) = (flipped("me with me", 0), flipped("me with me", 2))
    first.paste(3, 10, other)
    last.paste(0, 7, other)
    expect first.corrected() == "0:0:me"
    expect last.syllables().map(it => last.is_corrected(it)).reversed().find(true) == 0
      and last.corrections.size == 1
  }
}
