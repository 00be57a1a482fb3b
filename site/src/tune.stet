// A chant has a phrase for each half of a verse. fitting.stet says how a phrase's notes are
// numbered.
import json { Json }
import ./fitting { AccentCount, LeadInCount, Shape, max_accents, max_lead_ins }

// A pitch is a step of the scale, from middle C up to the top line of the treble staff.
pub const top_pitch = 10
pub type Pitch = Int where 0 <= it <= top_pitch

// A note with a slur moves to that second pitch within its syllable.
pub data Note is Json { pitch: Pitch, slur: Pitch? = none }

pub fn Note.pitches(self) -> List<Pitch> {
  claim result.first() == @pitch and result.get(1) == @slur and result.size <= 2

  if @slur is some(second) { [@pitch, second] } else { [@pitch] }
}

pub data Accent is Json { note: Note, following: Note }

pub data Phrase is Json { reciting: Pitch, lead_ins: List<Note>, accents: List<Accent> }
  where lead_ins.size <= max_lead_ins and 1 <= accents.size <= max_accents

pub fn Phrase.shape(self) -> Shape { Shape { lead_ins: @lead_ins.size, accents: @accents.size } }

pub fn Phrase.note(self, number: Int) -> Note {
  require 0 <= number <= @shape().last_note()

  match @shape().role(number) {
    :reciting => Note { pitch: @reciting }
    :lead_in => @lead_ins[number - 1]
    :accent => @accents[@accent_of(number)].note
    :following => @accents[@accent_of(number)].following
  }
}

// The claims elsewhere speak of notes by number. This ties those numbers, and their roles, to the
// phrase as it was written.
pub proof fn notes_are_as_written(phrase: Phrase) {
  spec shape = phrase.shape()
  claim shape.last_note() == phrase.lead_ins.size + 2 * phrase.accents.size
  claim shape.role(0) is :reciting and phrase.note(0) == Note { pitch: phrase.reciting }
  claim every i, lead_in in phrase.lead_ins {
    shape.role(1 + i) is :lead_in and phrase.note(1 + i) == lead_in
  }

  claim every i, accent in phrase.accents {
    number = 1 + phrase.lead_ins.size + 2 * i
    shape.role(number) is :accent
      and phrase.note(number) == accent.note
      and shape.role(number + 1) is :following
      and phrase.note(number + 1) == accent.following
  }
}

// A reciting note can't have a slur, so it takes only the pitch.
pub fn Phrase.set_note(edit self, number: Int, note: Note) {
  require 0 <= number <= @shape().last_note()

  match @shape().role(number) {
    :reciting => @reciting = note.pitch
    :lead_in => @lead_ins[number - 1] = note
    :accent => @accents[@accent_of(number)].note = note
    :following => @accents[@accent_of(number)].following = note
  }
}

fn Phrase.accent_of(self, number: Int) -> Int { (number - @lead_ins.size - 1) / 2 }

// A flex is the short pause in a verse of three lines.
pub table Part | sign: Str {
  flex         | "†"
  first_half   | "*"
  second_half  | ""
}

pub data Tune is Json {
  name: Text,
  first_half: Phrase,
  second_half: Phrase,
  has_b_flat: Bool = false,
}

pub fn Tune.title(self) -> Text {
  if @name.is_blank() { "Unnamed tune" } else { @name.trim() }
}

pub fn Tune.phrase(self, part: Part) -> Phrase {
  claim if part is :first_half { result == @first_half }
  claim if part is :second_half { result == @second_half }

  match part {
    :flex => @flex()
    :first_half => @first_half
    :second_half => @second_half
  }
}

// By custom a flex falls a whole tone after its last stress, or a third if a semitone lies below.
fn Tune.flex(self) -> Phrase {
  reciting = @first_half.reciting
  is_semitone_below = reciting > 0 and @semitones(reciting) - @semitones(reciting - 1) == 1
  lower = max(reciting - if is_semitone_below { 2 } else { 1 }, 0)
  accent = Accent { note: Note { pitch: reciting }, following: Note { pitch: lower } }
  Phrase { reciting, lead_ins: [], accents: [accent] }
}

pub fn Tune.sounds_like(self, other: Tune) -> Bool { Tune { ..self, name: other.name } == other }

const letters = ["C", "D", "E", "F", "G", "A", "B", "C", "D", "E", "F"]
const semitones_above_c = [0, 2, 4, 5, 7, 9, 11, 12, 14, 16, 17]
pub const b_natural = 6

pub fn Tune.semitones(self, pitch: Pitch) -> Int {
  semitones_above_c[pitch] - Int(@has_b_flat and pitch == b_natural)
}

pub fn Tune.pitch_name(self, pitch: Pitch) -> Text {
  if @has_b_flat and pitch == b_natural { "B♭" } else { letters[pitch] }
}

// In hertz, with the A above middle C at 440.
pub fn Tune.frequency(self, pitch: Pitch) -> F64 {
  440.0 * 2.0.pow(F64(@semitones(pitch) - 9) / 12.0)
}

pub fn Tune.note_name(self, note: Note) -> Text {
  note.pitches().map(pitch => @pitch_name(pitch)).join("–")
}

// The tune in words, for someone who can't see its staff.
pub fn Tune.spelled_out(self) -> Text {
  halves = [@first_half, @second_half].map(phrase => {
    ending = List.filled_by(phrase.shape().last_note(), at => {
      name = @note_name(phrase.note(at + 1))
      if phrase.shape().role(at + 1) is :accent { "accented {name}" } else { name }
    })

    "Recite on {@pitch_name(phrase.reciting)}, then {ending.join(", ")}."
  })

  halves.join(" ")
}
