// The tunes that come with the page: Gregorian psalm tones, without their intonations, and three
// plain tones that suit English lines, which so often end on a stress.
import ./tune { Accent, Note, Phrase, Pitch, Tune }

pub const built_in: List<Tune> = [
  tone("Tone VIII", "c | | d c", "c | B c | A G"),
  tone("Tone I", "A | | B A G A", "A | G F | GA G", has_b_flat: true),
  tone("Tone II", "F | | G F", "F | E | C D"),
  tone("Tone IV", "A | G A | B A", "A | G A B | G E"),
  tone("Tone V", "c | | d c", "c | | d B c A"),
  tone("Tone VI", "A | G | A F", "A | F GA | G F", has_b_flat: true),
  tone("Tone VII", "G | | B A G A", "G | | A G F ED", has_b_flat: true),
  tone("Tonus peregrinus", "A | G B A | G F", "G | D | F ED", has_b_flat: true),
  tone("Morning tone", "G | A B | c c", "A | G E | G G"),
  tone("Evening tone", "A | G | E E", "F | E | D D"),
  tone("Festal tone", "F | G A | c c", "B | A G | F F", has_b_flat: true),
]

// Each half is written as "reciting note | lead-in notes | accents and their following notes".
// Small letters are the upper octave, and two letters together are a slur.
pub fn tone(name: Str, first_half: Str, second_half: Str, has_b_flat: Bool = false) -> Tune {
  Tune { name, first_half: phrase(first_half), second_half: phrase(second_half), has_b_flat }
}

fn phrase(written: Str) -> Phrase {
  [reciting, lead_ins, accents] =
    written.split('|').list().map(notes) else panic("a phrase has three parts")
  Phrase {
    reciting: reciting[0].pitch,
    lead_ins,
    accents: List.filled_by(accents.size / 2, i => Accent {
      note: accents[2 * i],
      following: accents[2 * i + 1],
    }),
  }
}

fn notes(written: Str) -> List<Note> {
  written.words()
    .list()
    .map(word => Note { pitch: pitch(word[0]), slur: word.bytes.get(1).map(pitch) })
}

fn pitch(letter: u8) -> Pitch { "CDEFGABcdef".find(letter) else panic("not a pitch") }
