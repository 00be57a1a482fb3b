import ./tones { built_in, tone }

// Gives each syllable with its pitches, and a bar where the line leaves its reciting note.
fn sung(text: Str, tune: Tune) -> List<Text> {
  speak(Lyrics(text)).map(spoken => {
    pointed = point(spoken, tune)
    List
      .filled_by(pointed.sung.size, i => {
        names = pointed.sung[i].pitches.map(pitch => tune.pitch_name(pitch)).join("")
        "{if pointed.turn == i { "|" } else { "" }}{spoken.syllables[i].text}:{names}"
      })
      .join(" ")
  })
}

test "a verse is set to Tone VIII" {
  expect sung("The Lord is my shepherd\nI shall not want", built_in[0])
    == ["The:C Lord:C is:C my:C |shep:D herd:C", "I:C |shall:B not:C want:AG"]
}

test "a sounded 's sings the note after the accent" {
  expect sung("Sing of the prince's *", built_in[0]) == ["Sing:C of:C the:C |prince:D 's:C"]
}

test "a verse of three lines is set to two accents, with a flex" {
  expect sung("Hear my voice\nO Lord of glory\nand look on my misery", built_in[6]) == [
    "Hear:G my:G |voice:GF",
    "O:G |Lord:B♭ of:A glo:G ry:A",
    "and:G |look:A on:G my:G mi:F se:E ry:ED",
  ]
}

test "the mark waits for a change of pitch, and a level tune has none" {
  expect sung("O praise the Lord", tone("", "G | | G G", "G | G A | G G"))
    == ["O:G praise:G |the:A Lord:G"]
  expect sung("O praise the Lord", tone("", "G | | G G", "G | G | G G"))
    == ["O:G praise:G the:G Lord:G"]
}

test "a final stress sings its accent and the note after it, without striking a pitch twice" {
  endings = ["A F", "AB FE", "AB BE", "A A", "AB BB"]
  expect endings.flat_map(it => sung("the Lord", tone("", "G | | G G", "G | | {it}")))
    == ["the:G |Lord:AF", "the:G |Lord:ABFE", "the:G |Lord:ABE", "the:G |Lord:A", "the:G |Lord:AB"]
}

fn flag(spoken: Spoken, ending: Str) -> Text? {
  point(spoken, tone("", "G | {ending}", "G | {ending}")).shortfall?.sentence()
}

test "a short line is told what it lacks" {
  lines = speak(Lyrics("Praise him\nO praise him\nand to his name"))
  expect flag(lines[1], "G A | G G")
    == "Too short: the tune needs 2 syllables before “praise”, and this line has 1."
  expect flag(lines[2], "| A G A G") == "Too short: the tune needs 2 stresses, and this line has 1."
  expect flag(speak(Lyrics("Praise him"))[0], "A | G G")
    == "Too short: the tune needs 1 syllable before “Praise”, and this line has 0."
  expect flag(lines[1], "A | G G") is none
  expect built_in[..4].map(tune => count_too_short(lines, tune)) == [0, 1, 0, 1]
}

test "a line that fits sings the whole of its ending" (picks: List<u8>, tune: Tune) {
  words = picks.map(pick => ["the", "Lord", "mercy", "rejoice", "holiness"][Int(pick) % 5])
  for spoken in speak(Lyrics(words.join(" "))) {
    pointed = point(spoken, tune)
    if pointed.is_too_short() { continue }
    phrase = tune.second_half
    ending = phrase.lead_ins + phrase.accents.flat_map(it => [it.note, it.following].list())
    heard = pointed.sung.filter(it => it.role is not :reciting).flat_map(it => it.pitches)
    expect without_repeats(heard) == without_repeats(ending.flat_map(note => note.pitches()))
  }
}

fn without_repeats(pitches: [Pitch]) -> List<Pitch> {
  var kept = List<Pitch>()
  for pitch in pitches {
    if kept.last() != pitch { kept.push(pitch) }
  }

  kept
}
