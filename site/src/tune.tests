import ./tones { built_in, tone }

fn names(tune: Tune, part: Part) -> Text {
  phrase = tune.phrase(part)
  notes = List.filled_by(phrase.shape().last_note() + 1, number => phrase.note(number))
  notes.map(note => note.pitches().map(pitch => tune.pitch_name(pitch)).join("")).join(" ")
}

test "a phrase's notes are numbered in the order that they're sung" {
  expect built_in[1].name == "Tone I"
  expect names(built_in[1], :first_half) == "A B♭ A G A"
  expect names(built_in[1], :second_half) == "A G F GA G"
}

test "a flex falls a whole tone, or a third where a semitone lies below" {
  expect names(tone("", "A | | A A", "A | | A A"), :flex) == "A A G"
  expect names(tone("", "c | | A A", "A | | A A"), :flex) == "C C A"
  expect names(tone("", "c | | A A", "A | | A A", has_b_flat: true), :flex) == "C C B♭"
  expect names(tone("", "C | | A A", "A | | A A"), :flex) == "C C C"
}

test "pitches are tuned to A 440" {
  expect [0, 5, 6, 10].map(pitch => built_in[0].frequency(pitch).to_fixed(1))
    == ["261.6", "440.0", "493.9", "698.5"]
  expect built_in[1].frequency(6).to_fixed(1) == "466.2"
}

test "no two built-in tunes sound alike" {
  for tune in built_in { expect built_in.count(other => other.sounds_like(tune)) == 1 }
}
