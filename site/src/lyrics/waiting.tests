// Words that are hidden, in another word or by a brace.

test "a correction comes back when its word is parted from what was typed against it" {
  typed_before = ["my gshepherd", "my goodshepherd", "my good shepherd"]
  expect followed("my shepherd", 2, typed_before) == ["", "", "0:2:herd"]
  expect followed("O my God", 2, ["O myGod", "O mGod", "O God"]) == ["", "", "0:1:God"]
  expect followed("in him\nI trust", 1, ["in himI trust", "in him I trust"]) == ["", "0:1:him"]
}

test "a correction waits for its own letters, though a twin turns up between the same neighbors" {
  var lyrics = flipped("he he he the", 2)
  for (at, keys, place) in [(6, "t", ""), (7, "he", ""), (9, " ", "0:3:he")] {
    lyrics.type_keys(at, keys)
    expect lyrics.corrected() == place
  }
}

// Types a direction at each edge of a word, and takes it out again in each of three ways.
fn expect_unmoved_by(direction: Str, text: Str, corrected: [Int]) {
  var lyrics = Lyrics(text)
  for at in corrected { lyrics.flip_stress(lyrics.syllables()[at]) }
  for at in 0..=text.size {
    is_edge = [at - 1, at].any(i => (text.get(i) else ' ').is_space())
    if not is_edge or text[..at].count("\{") > text[..at].count("}") { continue }
    var typed = copy lyrics
    typed.type_keys(at, direction)
    expect (typed.text, typed.scanned()) == (typed.text, lyrics.scanned())
    for is_backward in [true, false] {
      var deleted = copy typed
      deleted.delete_keys(at, direction.size, is_backward)
      expect (typed.text, is_backward, deleted.scanned())
        == (typed.text, is_backward, lyrics.scanned())
    }

    typed.retype(text)
    expect typed.scanned() == lyrics.scanned()
  }
}

test "a direction that's typed or deleted a key at a time moves no correction" {
  set_time_limit(120s)
  direction = each(`{All}`, `{Cantor, verses 1 & 2}`, `{all * R. all}`, `{}`)
  text = each(
    "All you nations",
    "1 all all\n2 all",
    "R. Praise him * all you lands\nall R.",
    `all praise him {Selah} all`,
    `Lord have mercy, Lord have mercy {twice}`,
    `all all all all * all all {Selah}`,
  )

  for at in 0..Lyrics(text).syllables().size { expect_unmoved_by(direction, text, [at]) }
}

test "any direction, typed among any words, moves no correction" (
  picks: List<(u8, Bool)>,
  inside: List<u8>,
) {
  set_time_limit(120s)
  (words, gaps) =
    (["he", "the", "Lord"], [" ", " ", " ", " * ", "\n", " \{the} ", " R.\n", "\nR. "])
  few = picks[..min(picks.size, 7)]
  text = few.map(it => "{words[Int(it.0) % 3]}{gaps[Int(it.0) / 3 % 8]}").join("")
  direction = inside[..min(inside.size, 3)].map(it => ["he", "the", "*", "R.", "2"][Int(it) % 5])
  corrected = List.filled_by(few.size, at => at).filter(at => few[at].1)
  expect_unmoved_by("\{{direction.join(" ")}}", text, corrected)
}

test "a direction in a refrain doesn't give it the correction of a repeat that was deleted" {
  (word, at) = (each(0..3), each(0, 3, 4, 7, 8, 12))
  var lyrics = flipped("for his love \{x}\nfor his love \{x}", word)
  lyrics.paste(0, 17, "")
  lyrics.type_keys(at, `{All}`)
  expect lyrics.corrected() == ""
}

test "an open brace that leaves a word at its line's end doesn't give it a deleted word's correction" {
  var lyrics = flipped("be with me\nwith me and thee \{Selah}", 2)
  lyrics.paste(0, 11, "")
  lyrics.type_keys(8, `{All}`)
  lyrics.delete_keys(8, 5, true)
  expect lyrics.corrected() == ""
}

test "a stray brace elsewhere doesn't stop a direction from keeping the corrections" {
  var lyrics = flipped(`all all all {twice}`, 2)
  lyrics.type_keys(lyrics.text.size, each("\n\{", "\n}"))
  lyrics.type_keys(8, `{All} `)
  expect lyrics.corrected() == "0:2:all"
}

test "a click, or another word, while a direction is half typed isn't undone when it's whole" {
  var lyrics = flipped("my God", 0)
  lyrics.retype(`{All my God`)
  var (clicked, cleared, longer) = (lyrics, lyrics, lyrics)
  clicked.flip_stress(clicked.syllables()[2])
  clicked.retype(`{All} my God`)
  cleared.forget_corrections()
  cleared.retype(`{All} my God`)
  longer.retype(`{All O my God`)
  longer.retype(`{All} O my God`)
  expect [clicked, cleared, longer].map(it => it.corrected()) == ["0:0:my 0:1:God", "", "0:1:my"]
}

test "directions that are pasted on both sides of a word leave its correction" {
  expect followed("O my God", 1, [`{All} O {x} my {y} God`, "O my God"]) == ["0:1:my", "0:1:my"]
}

test "braces round any words, typed or deleted in either order, lose no correction" {
  set_time_limit(120s)
  text = each(
    `all be all : all {x} be {y}`,
    "\{x} all all * all\nall \{y} all",
    "be : all \{x} all \{y} R.\nall",
  )

  starts = List
    .filled_by(text.size, at => at)
    .filter(at => text[at] is 'a' | 'b' and (text.get(at - 1) else ' ').is_space())

  for word in 0..starts.size {
    for first, from in starts {
      for last in first..starts.size {
        to = starts[last] + if text[starts[last]] == 'a' { 3 } else { 2 }
        if text[from..to].bytes.any(it => it is '{' | '\n') { break }
        for code in 0..4 {
          var lyrics = flipped(text, word)
          if code % 2 == 0 { lyrics.type_keys(from, "\{") }
          lyrics.type_keys(to + 1 - code % 2, "}")
          if code % 2 == 1 { lyrics.type_keys(from, "\{") }
          expected = List.filled_by(starts.size, it => it).filter(it => it < first or it > last)
          expect (lyrics.text, lyrics.syllables().map(it => lyrics.is_corrected(it)))
            == (lyrics.text, expected.map(it => it == word))

          if code / 2 == 0 { lyrics.delete_keys(from, 1, true) }
          lyrics.delete_keys(to + code / 2, 1, true)
          if code / 2 == 1 { lyrics.delete_keys(from, 1, true) }
          expect lyrics.scanned() == flipped(text, word).scanned()
        }
      }
    }
  }
}

test "the words that an open brace hides keep their corrections, whatever is done before it's closed" {
  var lyrics = flipped("all all all \{x}\nall all all \{x}\nmy God", 1)
  lyrics.flip_stress(lyrics.syllables()[5])
  lyrics.type_keys(16, "\{")
  lyrics.type_keys(0, "\{")
  lyrics.flip_stress(lyrics.syllables()[0])
  lyrics.type_keys(lyrics.text.size, " all")
  lyrics.type_keys(4, "}")
  lyrics.type_keys(22, "}")
  expect lyrics.corrected() == "0:0:all 1:1:all 2:0:my"
}

// Words that are deleted.

test "a correction comes back with a word that was mistyped, or cut and pasted" {
  expect followed("my shepherd", 2, ["my shepherdd", "my shepherd"]) == ["", "0:1:herd"]
  expect followed("in him\nfor ever", 1, ["for ever", "for ever\nin him"]) == ["", "1:1:him"]
  expect followed("in him\nfor ever", 1, ["for ever\nin him"]) == ["1:1:him"]
}

test "a correction comes back when its line is typed out again" {
  edits = ["", "shall not", "shall not w", "shall not want"]
  expect followed("shall not want", 1, edits) == ["", "", "", "0:1:not"]
}

test "a word that has been corrected since keeps its newer correction" {
  var lyrics = flipped("my shepherd", 2)
  lyrics.retype("")
  lyrics.retype("shepherd")
  lyrics.flip_stress(lyrics.syllables()[0])
  lyrics.retype("my shepherd")
  expect lyrics.corrected() == "0:1:shep"
}

test "the corrections of the last 500 deleted words can come back" {
  text = List.filled_by(501, at => "x{at}").join(" ")
  var lyrics = Lyrics(text)
  for syllable in lyrics.syllables() { lyrics.flip_stress(syllable) }
  lyrics.retype("")
  lyrics.retype(text)
  expect lyrics.syllables().filter(it => not lyrics.is_corrected(it)).map(it => it.text) == ["x0"]
}

type Deleting = selection | backspace | delete | outward | ends_first | by_words

fn Lyrics.delete(edit self, from: Int, to: Int, how: Deleting) {
  (size, half) = (to - from, (to - from) / 2)
  match how {
    :selection => @paste(from, to, "")
    :backspace | :delete => @delete_keys(from, size, how is :backspace)
    :outward => {
      @delete_keys(from, half, true)
      @delete_keys(from, size - half, false)
    }
    :ends_first => {
      @delete_keys(from, half, false)
      @delete_keys(from, size - half, true)
    }
    :by_words => {
      var left = size
      while left > 0 {
        step =
          @text.bytes[from..from + left].find_where(it => it.is_space()).map(at => at + 1) else left
        @paste(from, from + step, "")
        left -= step
      }
    }
  }
}

test "however any run of words is deleted, typing or pasting it back restores every correction" {
  set_time_limit(120s)
  (how, is_pasted) = (each(Deleting.all), each(true, false))
  text = each(
    "the Lord is he : he made us.\nAmen\nhe is the God",
    "on me, on mercy, on me\nfor thee, for the Lord",
  )

  edges = List
    .filled_by(text.size + 1, at => at)
    .filter(at => [at - 1, at].any(i => (text.get(i) else ' ').is_space()))

  for parity in 0..2 {
    var whole = Lyrics(text)
    for at, syllable in whole.syllables() {
      if at % 2 == parity { whole.flip_stress(syllable) }
    }

    for i, from in edges {
      for to in edges[i + 1..] {
        var lyrics = copy whole
        lyrics.delete(from, to, how)
        words = text[from..to]
        if is_pasted { lyrics.paste(from, from, words) } else { lyrics.type_keys(from, words) }
        expect (words, lyrics.scanned()) == (words, whole.scanned())
      }
    }
  }
}

test "a correction that has come back stays, if its phrase is typed again later on" {
  var lyrics = flipped("made us", 1)
  lyrics.paste(0, 7, "")
  lyrics.type_keys(0, "made us all\n")
  lyrics.type_keys(0, "he made us\n")
  expect lyrics.corrected() == "1:1:us"
}

test "a refrain that's moved doesn't take the correction of one that was deleted" {
  var lyrics = flipped("O God\nfor ever\nO Lord\nfor ever\nend\n", 3)
  lyrics.paste(0, 15, "")
  lyrics.paste(0, 16, "")
  lyrics.paste(4, 4, "O Lord\nfor ever\n")
  expect lyrics.corrected() == ""
}

test "however two repeats of a refrain are deleted, pasting them back restores the right one" {
  (how, at) = (each(Deleting.selection, :backspace, :delete), each(0..11))
  text = "O God\nfor his love\nO Lord\nfor his love\nend"
  var lyrics = flipped(text, at)
  lyrics.delete(6, 38, how)
  lyrics.paste(6, 6, text[6..38])
  expect lyrics.scanned() == flipped(text, at).scanned()
}

test "however a verse is deleted, one with none of its phrases takes none of its corrections" {
  (how, is_pasted) = (each(Deleting.selection, :backspace, :delete), each(true, false))
  verse = "For thou art upon me"
  var lyrics = Lyrics(verse)
  for syllable in lyrics.syllables() { lyrics.flip_stress(syllable) }
  lyrics.delete(0, verse.size, how)
  other = "For the Lord : me and thou : art on me"
  if is_pasted { lyrics.paste(0, 0, other) } else { lyrics.type_keys(0, other) }
  expect lyrics.corrected() == ""
}

test "a word that's deleted doesn't leave its correction to the twin beside it" {
  var lyrics = flipped("O Lord Lord Lord God", 3)
  lyrics.delete(12, 17, each(Deleting.all))
  expect lyrics.text == "O Lord Lord God" and lyrics.corrected() == ""
  lyrics.type_keys(12, "Lord ")
  expect lyrics.corrected() == "0:3:Lord"
}

test "a word is also known by the neighbors that it had once another was deleted" {
  var lyrics = flipped("he hath made us", 3)
  lyrics.delete(8, 13, each(Deleting.selection, :backspace, :delete))
  lyrics.delete(8, 10, each(Deleting.selection, :backspace, :delete))
  lyrics.type_keys(8, "us")
  expect lyrics.corrected() == "0:2:us"
}

table Vocable | word: Str {
  on          | "on"
  me          | "me"
  mercy       | "mercy"
  he          | "he"
  the         | "the"
  colon       | ":"
  row         | "\n"
}

test "in any words, one whose neighbors no other has gets its correction back" (
  picks: List<Vocable>,
  clicked: u8,
  first: u8,
  count: u8,
  how: Deleting,
  is_pasted: Bool,
) {
  typed = picks[..min(picks.size, 12)].map(it => "{it.word} ").list() + ["me"]
  text = typed.join("")
  all = Lyrics(text).syllables()
  at = Int(clicked) % all.size
  stood = matching.between(Passage(text), Passage(text), edits.between(text, text, none)).stood
  if stood.count((_, it) => it.uncounted() == stood[all[at].spot].uncounted()) > 1 { return }
  start = Int(first) % typed.size
  (from, words) = (
    typed[..start].join("").size,
    typed[start..start + Int(count) % (typed.size - start) + 1].join(""),
  )
  var lyrics = flipped(text, at)
  lyrics.delete(from, from + words.size, how)
  if is_pasted { lyrics.paste(from, from, words) } else { lyrics.type_keys(from, words) }
  expect (text, words, lyrics.scanned()) == (text, words, flipped(text, at).scanned())
}

// An earlier build saved this, with a correction that's seeking, one deleted and one hidden.
const in_each_state = `{"stet_version":4,"text":"O God\nObe my help","divisions":{},"corrections":[{"spot":{"line":1,"word":2},"letter":1,"is_stressed":false,"former":[],"sought":[{"before":"my","word":"help","after":"","repeat":0,"is_in_whole":false},{"before":"my","word":"help","after":"","repeat":0,"is_in_whole":true}]}],"waiting":[{"letter":1,"is_stressed":false,"contexts":[{"before":"o","word":"god","after":"","repeat":0,"is_in_whole":false},{"before":"o","word":"god","after":"","repeat":0,"is_in_whole":true}],"twins":[{"from":2,"to":5}],"is_fresh":false,"sought":[]},{"letter":1,"is_stressed":true,"hidden_at":{"from":7,"to":9},"contexts":[{"before":"","word":"be","after":"my","repeat":0,"is_in_whole":false},{"before":"","word":"be","after":"my","repeat":0,"is_in_whole":true}],"twins":[],"is_fresh":false,"sought":[]}],"run":{"at":17,"is_deleting":false}}`

test "a correction in each state is saved and opened in version 4's form" {
  var lyrics = Lyrics("O God\nO God\nbe my help")
  for at in [1, 4, 6] { lyrics.flip_stress(lyrics.syllables()[at]) }
  lyrics.paste(0, 6, "")
  lyrics.type_keys(6, "O")
  lyrics.paste(13, 17, "")
  lyrics.type_keys(13, "help")
  expect json.encode(Saved { lyrics }) == "\{\"lyrics\":{in_each_state}}"
  expect opened(in_each_state) == lyrics
}
