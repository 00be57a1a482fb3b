import ./short_rows { short_rows }

fn Lyrics.syllables(self) -> List<Syllable> {
  var all = List<Syllable>()
  for index, line in verses.lines(@text) { all.append(syllables.of_line(line, index, @divisions)) }
  all
}

// Lists the corrected syllables as "line:word:syllable".
fn Lyrics.corrected(self) -> Text {
  @syllables()
    .filter(it => @is_corrected(it))
    .map(it => "{it.spot.line}:{it.spot.word}:{it.text}")
    .join(" ")
}

fn flipped(text: Str, at: Int) -> Lyrics {
  var lyrics = Lyrics(text)
  lyrics.flip_stress(lyrics.syllables()[at])
  lyrics
}

// Where the correction to the syllable `at` has got to after each of the edits.
fn followed(text: Str, at: Int, edits: [Str]) -> List<Text> {
  var lyrics = flipped(text, at), places = List<Text>()
  for edited in edits {
    lyrics.retype(edited)
    places.push(lyrics.corrected())
  }

  places
}

test "a second flip takes the correction away" {
  var lyrics = flipped("my shepherd", 2)
  expect lyrics.syllables().map(it => lyrics.is_stressed(it)) == [false, true, true]
  lyrics.flip_stress(lyrics.syllables()[2])
  expect lyrics == Lyrics("my shepherd")
}

test "a correction follows its word as others are typed around it" {
  edits = ["O Lord, MY God!", "Hear\n\nO Lord, my God", "Hear\n\nO Lord\nmy God", "my God"]
  expect followed("Lord my God", 1, edits) == ["0:2:MY", "1:2:my", "2:0:my", "0:0:my"]
}

test "a correction comes back with a word that was mistyped, or cut and pasted" {
  expect followed("my shepherd", 2, ["my shepherdd", "my shepherd"]) == ["", "0:1:herd"]
  expect followed("in him\nfor ever", 1, ["for ever", "for ever\nin him"]) == ["", "1:1:him"]
  expect followed("in him\nfor ever", 1, ["for ever\nin him"]) == ["1:1:him"]
}

test "a correction comes back when its word is parted from what was typed against it" {
  typed_before = ["my gshepherd", "my goodshepherd", "my good shepherd"]
  expect followed("my shepherd", 2, typed_before) == ["", "", "0:2:herd"]
  expect followed("O my God", 2, ["O myGod", "O mGod", "O God"]) == ["", "", "0:1:God"]
  expect followed("in him\nI trust", 1, ["in himI trust", "in him I trust"]) == ["", "0:1:him"]
}

test "a correction waits for its own letters, though a twin turns up between the same neighbors" {
  var lyrics = flipped("he he he the", 2)
  for (at, keys, place) in [(6, "t", ""), (7, "he", ""), (9, " ", "0:3:he")] {
    lyrics.type_keys(at, keys)
    expect lyrics.corrected() == place
  }
}

test "a correction doesn't pass to a word that begins with the same letter" {
  edits = ["but  I will", "but i I will", "but indeed I will"]
  expect followed("but I will", 1, edits) == ["0:1:I", "0:2:I", "0:2:I"]
}

test "a correction comes back when its line is typed out again" {
  edits = ["", "shall not", "shall not w", "shall not want"]
  expect followed("shall not want", 1, edits) == ["", "", "", "0:1:not"]
}

test "a correction finds its word when a revised text is pasted over the old" {
  expect followed("I shall not want", 2, ["It is not so\nand I shall not want"]) == ["1:3:not"]
  expect followed("in him I trust", 1, ["I trust in him"]) == ["0:3:him"]
}

test "a correction stays in its own line of a refrain" {
  refrain = "for ever\nfor ever"
  expect followed(refrain, 3, ["", refrain]) == ["", "1:0:for"]
  expect followed(refrain, 3, ["for ever more\nfor ever"]) == ["1:0:for"]
  expect followed(refrain, 0, ["for ever more\nfor ever"]) == ["0:0:for"]
  expect followed(refrain, 0, ["for ever\nfor ever more"]) == ["0:0:for"]

  var lyrics = flipped("the Lord", 0)
  for (at, words) in [(0, "the\n"), (3, "n")] {
    lyrics.paste(at, at, words)
    expect lyrics.corrected() == "1:0:the"
  }
}

test "a correction doesn't stray into another psalm" {
  expect followed("praise the Lord", 1, ["lift up the gates"]) == [""]
}

test "a word that has been corrected since keeps its newer correction" {
  var lyrics = flipped("my shepherd", 2)
  lyrics.retype("")
  lyrics.retype("shepherd")
  lyrics.flip_stress(lyrics.syllables()[0])
  lyrics.retype("my shepherd")
  expect lyrics.corrected() == "0:1:shep"
}

test "going back to the estimates also forgets the corrections of deleted words" {
  var lyrics = flipped("my shepherd", 2)
  lyrics.retype("my")
  lyrics.forget_corrections()
  lyrics.retype("my shepherd")
  expect lyrics.corrected() == ""
}

test "the corrections of the last 500 deleted words can come back" {
  text = List.filled_by(501, at => "x{at}").join(" ")
  var lyrics = Lyrics(text)
  for syllable in lyrics.syllables() { lyrics.flip_stress(syllable) }
  lyrics.retype("")
  lyrics.retype(text)
  expect lyrics.syllables().filter(it => not lyrics.is_corrected(it)).map(it => it.text) == ["x0"]
}

test "a correction outlasts a new division of its word" {
  var lyrics = flipped("O heaven", 2)
  lyrics.divide("heaven", [0, 4])
  expect lyrics.corrected() == "0:1:en"
  lyrics.divide("heaven", [0])
  lyrics.divide("heaven", none)
  expect lyrics.corrected() == "0:1:ven"
}

test "typing a line, a letter at a time, leaves other lines' corrections" (
  picks: List<u8>,
  place: u8,
) {
  lines = ["praise the Lord", "the Lord is king", "praise him"]
  at = Int(place) % 4
  var lyrics = flipped(lines.join("\n"), 3), typed = "O "
  words = picks.map(pick => ["praise ", "the ", "Lord ", "is ", "king "][Int(pick) % 5])
  for letter in words[..min(words.size, 8)].join("").chars {
    typed.push_char(letter)
    lyrics.retype("{lines[..at].join("\n")}\n{typed}\n{lines[at..].join("\n")}")
    expect lyrics.corrected() == if at <= 1 { "2:0:the" } else { "1:0:the" }
  }
}

// A word of a text, and the space or line break after it.
data Typed { word: Text, gap: Text, is_corrected: Bool }

// Some are alike, or begin or end with another.
table Sample | word: Str {
  i          | "I"
  into       | "in"
  he         | "he"
  the        | "the"
  lord       | "Lord"
}

type Gap = space | line_break
type Side = before | after

// Each is done with the cursor on one side of the word at `at`.
type Editing =
  | add_word(at: u8, Side, Sample, Gap)
  | delete_word(at: u8, Side, is_backward: Bool)
  | retype_gap(at: u8, Gap)

fn Gap.text(self) -> Text {
  if self is :space { " " } else { "\n" }
}

fn written(words: [Typed]) -> Text { words.map(it => "{it.word}{it.gap}").join("") }

// Selects `from..to`, and puts these words in its place.
fn Lyrics.paste(edit self, from: Int, to: Int, words: Str) {
  @retype("{@text[..from]}{words}{@text[to..]}", typed: Extent { from, to: from + words.size })
}

fn Lyrics.type_keys(edit self, at: Int, keys: Str) {
  for i in 0..keys.size { @paste(at + i, at + i, keys[i..i + 1]) }
}

fn Lyrics.delete_keys(edit self, from: Int, count: Int, is_backward: Bool) {
  for i in reverse 0..count {
    at = if is_backward { from + i } else { from }
    @paste(at, at + 1, "")
  }
}

// Makes the edit at a stroke in `words`, and a key at a time in `lyrics`.
fn make_edit(edit words: List<Typed>, edit lyrics: Lyrics, editing: Editing) {
  (:add_word(pick, _, _, _) | :delete_word(pick, _, _) | :retype_gap(pick, _)) = editing
  at = Int(pick) % words.size
  start = written(words[..at]).size
  end = start + words[at].word.size
  match editing {
    :add_word(_, :before, sample, gap) => {
      lyrics.type_keys(start, "{sample.word}{gap.text()}")
      words.insert(at, Typed { word: sample.word, gap: gap.text(), is_corrected: false })
    }
    :add_word(_, :after, sample, gap) => {
      lyrics.type_keys(end, "{gap.text()}{sample.word}")
      kept_gap = replace(edit words[at].gap, gap.text())
      words.insert(at + 1, Typed { word: sample.word, gap: kept_gap, is_corrected: false })
    }
    :delete_word(_, side, is_backward) => {
      if words[at].is_corrected or words.size == 1 { return }
      takes_gap_before = side is :before and at > 0
      lyrics.delete_keys(start - Int(takes_gap_before), end - start + 1, is_backward)
      deleted = words.remove(at)
      if takes_gap_before { words[at - 1].gap = deleted.gap }
    }
    :retype_gap(_, gap) => {
      lyrics.delete_keys(end, 1, true)
      lyrics.type_keys(end, gap.text())
      words[at].gap = gap.text()
    }
  }
}

test "whatever is typed or deleted around them, the corrected words are those that were clicked" (
  last: Sample,
  others: List<(Sample, Gap, Bool)>,
  edits: List<Editing>,
) {
  var words = others.map(((sample, gap, is_corrected)) => Typed {
    word: sample.word,
    gap: gap.text(),
    is_corrected,
  })

  words.push(Typed { word: last.word, gap: "\n", is_corrected: true })
  var lyrics = Lyrics(written(words))
  for at, syllable in lyrics.syllables() {
    if words[at].is_corrected { lyrics.flip_stress(syllable) }
  }

  for editing in edits {
    make_edit(edit words, edit lyrics, editing)
    expect lyrics.text == written(words)
    expect lyrics.syllables().map(it => lyrics.is_corrected(it)) == words.map(it => it.is_corrected)
  }
}

// Gives each line's syllables, with ' after a stress and ! after a correction.
fn Lyrics.scanned(self) -> Text {
  @syllables()
    .map(it => {
      marks = "{if @is_stressed(it) { "'" } else { "" }}{if @is_corrected(it) { "!" } else { "" }}"
      "{it.spot.line}:{it.text}{marks}"
    })
    .join(" ")
}

// Types a direction at each edge of a word, and takes it out again in each of three ways.
fn expect_unmoved_by(direction: Str, text: Str, corrected: [Int]) {
  var lyrics = Lyrics(text)
  for at in corrected { lyrics.flip_stress(lyrics.syllables()[at]) }
  for at in 0..=text.size {
    is_edge = [at - 1, at].any(i => (text.get(i) else ' ').is_space())
    if not is_edge or text[..at].count("\{") > text[..at].count("}") { continue }
    var typed = copy lyrics
    typed.type_keys(at, direction)
    expect (typed.text, typed.scanned()) == (typed.text, lyrics.scanned())
    for is_backward in [true, false] {
      var deleted = copy typed
      deleted.delete_keys(at, direction.size, is_backward)
      expect (typed.text, is_backward, deleted.scanned())
        == (typed.text, is_backward, lyrics.scanned())
    }

    typed.retype(text)
    expect typed.scanned() == lyrics.scanned()
  }
}

test "a direction that's typed or deleted a key at a time moves no correction" {
  set_time_limit(120s)
  direction = each(`{All}`, `{Cantor, verses 1 & 2}`, `{all * R. all}`, `{}`)
  text = each(
    "All you nations",
    "1 all all\n2 all",
    "R. Praise him * all you lands\nall R.",
    `all praise him {Selah} all`,
    `Lord have mercy, Lord have mercy {twice}`,
    `all all all all * all all {Selah}`,
  )

  for at in 0..Lyrics(text).syllables().size { expect_unmoved_by(direction, text, [at]) }
}

test "any direction, typed among any words, moves no correction" (
  picks: List<(u8, Bool)>,
  inside: List<u8>,
) {
  set_time_limit(120s)
  (words, gaps) =
    (["he", "the", "Lord"], [" ", " ", " ", " * ", "\n", " \{the} ", " R.\n", "\nR. "])
  few = picks[..min(picks.size, 7)]
  text = few.map(it => "{words[Int(it.0) % 3]}{gaps[Int(it.0) / 3 % 8]}").join("")
  direction = inside[..min(inside.size, 3)].map(it => ["he", "the", "*", "R.", "2"][Int(it) % 5])
  corrected = List.filled_by(few.size, at => at).filter(at => few[at].1)
  expect_unmoved_by("\{{direction.join(" ")}}", text, corrected)
}

test "a direction in a refrain doesn't give it the correction of a repeat that was deleted" {
  (word, at) = (each(0..3), each(0, 3, 4, 7, 8, 12))
  var lyrics = flipped("for his love \{x}\nfor his love \{x}", word)
  lyrics.paste(0, 17, "")
  lyrics.type_keys(at, `{All}`)
  expect lyrics.corrected() == ""
}

test "an open brace that leaves a word at its line's end doesn't give it a deleted word's correction" {
  var lyrics = flipped("be with me\nwith me and thee \{Selah}", 2)
  lyrics.paste(0, 11, "")
  lyrics.type_keys(8, `{All}`)
  lyrics.delete_keys(8, 5, true)
  expect lyrics.corrected() == ""
}

test "a stray brace elsewhere doesn't stop a direction from keeping the corrections" {
  var lyrics = flipped(`all all all {twice}`, 2)
  lyrics.type_keys(lyrics.text.size, each("\n\{", "\n}"))
  lyrics.type_keys(8, `{All} `)
  expect lyrics.corrected() == "0:2:all"
}

test "a click, or another word, while a direction is half typed isn't undone when it's whole" {
  var lyrics = flipped("my God", 0)
  lyrics.retype(`{All my God`)
  var (clicked, cleared, longer) = (lyrics, lyrics, lyrics)
  clicked.flip_stress(clicked.syllables()[2])
  clicked.retype(`{All} my God`)
  cleared.forget_corrections()
  cleared.retype(`{All} my God`)
  longer.retype(`{All O my God`)
  longer.retype(`{All} O my God`)
  expect [clicked, cleared, longer].map(it => it.corrected()) == ["0:0:my 0:1:God", "", "0:1:my"]
}

test "directions that are pasted on both sides of a word leave its correction" {
  expect followed("O my God", 1, [`{All} O {x} my {y} God`, "O my God"]) == ["0:1:my", "0:1:my"]
}

test "a colon that's typed or deleted a key at a time leaves a correction on its own word" {
  text = "all all all\nall"
  (word, (at, keys)) = (each(0..4), each((3, " :"), (4, ": "), (7, " :"), (8, ": "), (11, " :")))
  var lyrics = flipped(text, word)
  lyrics.type_keys(at, keys)
  expect lyrics.syllables().map(it => lyrics.is_corrected(it)) == [0, 1, 2, 3].map(it => it == word)
  lyrics.delete_keys(at, keys.size, each(true, false))
  expect lyrics.scanned() == flipped(text, word).scanned()
}

// Every verse of two to four of these words, with or without a colon after its second.
fn short_verses() -> List<Text> {
  var found = List<Text>()
  for words in short_rows(["me", "with", "on"], 4) {
    if words.size > 1 { found.push(words.join(" ")) }
    if words.size > 2 {
      found.push("{words[..2].join(" ")} : {words[2..].join(" ")}")
    }
  }

  found
}

// The word, with each word that's beside it. One that's a line by itself is beside the next lines.
fn phrases(text: Str, spot: Spot) -> List<Text> {
  lines = verses.lines(text).map(it => it.keys())
  (words, at) = if lines[spot.line].size > 1 {
    (lines[spot.line], spot.word)
  } else {
    (lines.flat_map(it => it), lines[..spot.line].sum(it => it.size))
  }

  (before, after) = (words.get(at - 1), words.get(at + 1))
  [before.map(it => "{it} <{words[at]}>"), after.map(it => "<{words[at]}> {it}")].filter_map(
    it => it
  )
}

test "a word that's pasted over passes its correction only to the same word, beside the same word" {
  set_time_limit(120s)
  verse = each("with me", "me with on", "on me : me", "me me : with me")
  for at, syllable in Lyrics(verse).syllables() {
    for other in short_verses() {
      var lyrics = flipped(verse, at)
      lyrics.paste(0, verse.size, other)
      heirs = lyrics.syllables().filter(it => lyrics.is_corrected(it))
      shares = phrases(verse, syllable.spot)
      expect (other, heirs.all(it => phrases(other, it.spot).any(phrase => shares.has(phrase))))
        == (other, true)
      expect heirs.size <= 1
    }
  }
}

test "a word keeps its correction when all that's on one side of it is pasted over" {
  for other in short_verses() {
    var (first, last) = (flipped("me with me", 0), flipped("me with me", 2))
    first.paste(3, 10, other)
    last.paste(0, 7, other)
    expect first.corrected() == "0:0:me"
    expect last.syllables().map(it => last.is_corrected(it)).reversed().find(true) == 0
      and last.corrections.size == 1
  }
}

test "braces round any words, typed or deleted in either order, lose no correction" {
  set_time_limit(120s)
  text = each(
    `all be all : all {x} be {y}`,
    "\{x} all all * all\nall \{y} all",
    "be : all \{x} all \{y} R.\nall",
  )

  starts = List
    .filled_by(text.size, at => at)
    .filter(at => text[at] is 'a' | 'b' and (text.get(at - 1) else ' ').is_space())

  for word in 0..starts.size {
    for first, from in starts {
      for last in first..starts.size {
        to = starts[last] + if text[starts[last]] == 'a' { 3 } else { 2 }
        if text[from..to].bytes.any(it => it is '{' | '\n') { break }
        for code in 0..4 {
          var lyrics = flipped(text, word)
          if code % 2 == 0 { lyrics.type_keys(from, "\{") }
          lyrics.type_keys(to + 1 - code % 2, "}")
          if code % 2 == 1 { lyrics.type_keys(from, "\{") }
          expected = List.filled_by(starts.size, it => it).filter(it => it < first or it > last)
          expect (lyrics.text, lyrics.syllables().map(it => lyrics.is_corrected(it)))
            == (lyrics.text, expected.map(it => it == word))

          if code / 2 == 0 { lyrics.delete_keys(from, 1, true) }
          lyrics.delete_keys(to + code / 2, 1, true)
          if code / 2 == 1 { lyrics.delete_keys(from, 1, true) }
          expect lyrics.scanned() == flipped(text, word).scanned()
        }
      }
    }
  }
}

test "the words that an open brace hides keep their corrections, whatever is done before it's closed" {
  var lyrics = flipped("all all all \{x}\nall all all \{x}\nmy God", 1)
  lyrics.flip_stress(lyrics.syllables()[5])
  lyrics.type_keys(16, "\{")
  lyrics.type_keys(0, "\{")
  lyrics.flip_stress(lyrics.syllables()[0])
  lyrics.type_keys(lyrics.text.size, " all")
  lyrics.type_keys(4, "}")
  lyrics.type_keys(22, "}")
  expect lyrics.corrected() == "0:0:all 1:1:all 2:0:my"
}

type Deleting = selection | backspace | delete | outward | ends_first | by_words

fn Lyrics.delete(edit self, from: Int, to: Int, how: Deleting) {
  (size, half) = (to - from, (to - from) / 2)
  match how {
    :selection => @paste(from, to, "")
    :backspace | :delete => @delete_keys(from, size, how is :backspace)
    :outward => {
      @delete_keys(from, half, true)
      @delete_keys(from, size - half, false)
    }
    :ends_first => {
      @delete_keys(from, half, false)
      @delete_keys(from, size - half, true)
    }
    :by_words => {
      var left = size
      while left > 0 {
        step =
          @text.bytes[from..from + left].find_where(it => it.is_space()).map(at => at + 1) else left
        @paste(from, from + step, "")
        left -= step
      }
    }
  }
}

test "however any run of words is deleted, typing or pasting it back restores every correction" {
  set_time_limit(120s)
  (how, is_pasted) = (each(Deleting.all), each(true, false))
  text = each(
    "the Lord is he : he made us.\nAmen\nhe is the God",
    "on me, on mercy, on me\nfor thee, for the Lord",
  )

  edges = List
    .filled_by(text.size + 1, at => at)
    .filter(at => [at - 1, at].any(i => (text.get(i) else ' ').is_space()))

  for parity in 0..2 {
    var whole = Lyrics(text)
    for at, syllable in whole.syllables() {
      if at % 2 == parity { whole.flip_stress(syllable) }
    }

    for i, from in edges {
      for to in edges[i + 1..] {
        var lyrics = copy whole
        lyrics.delete(from, to, how)
        words = text[from..to]
        if is_pasted { lyrics.paste(from, from, words) } else { lyrics.type_keys(from, words) }
        expect (words, lyrics.scanned()) == (words, whole.scanned())
      }
    }
  }
}

test "a correction that has come back stays, if its phrase is typed again later on" {
  var lyrics = flipped("made us", 1)
  lyrics.paste(0, 7, "")
  lyrics.type_keys(0, "made us all\n")
  lyrics.type_keys(0, "he made us\n")
  expect lyrics.corrected() == "1:1:us"
}

test "a refrain that's moved doesn't take the correction of one that was deleted" {
  var lyrics = flipped("O God\nfor ever\nO Lord\nfor ever\nend\n", 3)
  lyrics.paste(0, 15, "")
  lyrics.paste(0, 16, "")
  lyrics.paste(4, 4, "O Lord\nfor ever\n")
  expect lyrics.corrected() == ""
}

test "however two repeats of a refrain are deleted, pasting them back restores the right one" {
  (how, at) = (each(Deleting.selection, :backspace, :delete), each(0..11))
  text = "O God\nfor his love\nO Lord\nfor his love\nend"
  var lyrics = flipped(text, at)
  lyrics.delete(6, 38, how)
  lyrics.paste(6, 6, text[6..38])
  expect lyrics.scanned() == flipped(text, at).scanned()
}

test "however a verse is deleted, one with none of its phrases takes none of its corrections" {
  (how, is_pasted) = (each(Deleting.selection, :backspace, :delete), each(true, false))
  verse = "For thou art upon me"
  var lyrics = Lyrics(verse)
  for syllable in lyrics.syllables() { lyrics.flip_stress(syllable) }
  lyrics.delete(0, verse.size, how)
  other = "For the Lord : me and thou : art on me"
  if is_pasted { lyrics.paste(0, 0, other) } else { lyrics.type_keys(0, other) }
  expect lyrics.corrected() == ""
}

test "a word that's deleted doesn't leave its correction to the twin beside it" {
  var lyrics = flipped("O Lord Lord Lord God", 3)
  lyrics.delete(12, 17, each(Deleting.all))
  expect lyrics.text == "O Lord Lord God" and lyrics.corrected() == ""
  lyrics.type_keys(12, "Lord ")
  expect lyrics.corrected() == "0:3:Lord"
}

test "a word is also known by the neighbors that it had once another was deleted" {
  var lyrics = flipped("he hath made us", 3)
  lyrics.delete(8, 13, each(Deleting.selection, :backspace, :delete))
  lyrics.delete(8, 10, each(Deleting.selection, :backspace, :delete))
  lyrics.type_keys(8, "us")
  expect lyrics.corrected() == "0:2:us"
}

table Vocable | word: Str {
  on          | "on"
  me          | "me"
  mercy       | "mercy"
  he          | "he"
  the         | "the"
  colon       | ":"
  row         | "\n"
}

test "in any words, one whose neighbors no other has gets its correction back" (
  picks: List<Vocable>,
  clicked: u8,
  first: u8,
  count: u8,
  how: Deleting,
  is_pasted: Bool,
) {
  typed = picks[..min(picks.size, 12)].map(it => "{it.word} ").list() + ["me"]
  text = typed.join("")
  all = Lyrics(text).syllables()
  at = Int(clicked) % all.size
  stood = matching.between(Passage(text), Passage(text), edits.between(text, text, none)).stood
  if stood.count((_, it) => it.uncounted() == stood[all[at].spot].uncounted()) > 1 { return }
  start = Int(first) % typed.size
  (from, words) = (
    typed[..start].join("").size,
    typed[start..start + Int(count) % (typed.size - start) + 1].join(""),
  )
  var lyrics = flipped(text, at)
  lyrics.delete(from, from + words.size, how)
  if is_pasted { lyrics.paste(from, from, words) } else { lyrics.type_keys(from, words) }
  expect (text, words, lyrics.scanned()) == (text, words, flipped(text, at).scanned())
}
