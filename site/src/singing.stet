// Times a line's notes, in the free rhythm of speech.
import ./pointing { Pointed }
import ./tune { Part, Tune }

// One pitch of the syllable at `at`, and the silence after it.
pub data Sound { at: Int, frequency: F64, length: Duration, rest: Duration = 0s }

const weak = 240ms
const stressed = 330ms
const held = 650ms
const comma = 140ms

table pause_after(part: Part) -> Duration {
  :flex        => 250ms
  :first_half  => 800ms
  :second_half => 550ms
}

pub fn sounds(pointed: Pointed, tune: Tune) -> List<Sound> {
  var found = List<Sound>()
  for at, sung in pointed.sung {
    length = if pointed.spoken.stresses[at] { stressed } else { weak }
    for pitch in sung.pitches {
      found.push(Sound { at, frequency: tune.frequency(pitch), length })
    }

    if is_before_comma(pointed, at) { found[found.size - 1].rest = comma }
  }

  if edit found.last() is some(last) {
    last.length = held
    last.rest = pause_after(pointed.spoken.line.part)
  }

  found
}

fn is_before_comma(pointed: Pointed, at: Int) -> Bool {
  syllable = pointed.spoken.syllables[at]
  word = pointed.spoken.line.words[syllable.spot.word]
  syllable.to == word.letters.size and word.after.bytes.any(mark => ",;:.!?".has(mark))
}
