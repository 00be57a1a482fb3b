// The changes that can be made to a tune.
import ./fitting { max_accents, max_lead_ins }
import ./tones
import ./tune { Accent, Note, Phrase, Pitch, Tune, top_pitch }

pub table Half | label: Str {
  first        | "First half"
  second       | "Second half"
}

// One note head, which is a note's own pitch or the pitch that it's slurred to.
pub data Head { half: Half, note: Int, is_slur: Bool = false }

pub type Change =
  | move(Head, to: Int)
  | toggle_slur(Head)
  | add_lead_in(Half)
  | remove_lead_in(Half)
  | add_accent(Half)
  | remove_accent(Half)
  | set_b_flat(Bool)

pub fn phrase_of(tune: Tune, half: Half) -> Phrase {
  if half is :first { tune.first_half } else { tune.second_half }
}

pub fn heads(tune: Tune, half: Half) -> List<Head> {
  phrase = phrase_of(tune, half)
  var found = List<Head>()
  for note in 0..=phrase.shape().last_note() {
    found.push(Head { half, note })
    if phrase.note(note).slur is not none { found.push(Head { half, note, is_slur: true }) }
  }

  found
}

// It's none if the tune has no such head, as may happen after an Undo.
pub fn pitch_of(tune: Tune, head: Head) -> Pitch? {
  phrase = phrase_of(tune, head.half)
  if not (0 <= head.note <= phrase.shape().last_note()) { return none }
  if head.is_slur { phrase.note(head.note).slur } else { phrase.note(head.note).pitch }
}

// A change that can't be made, such as removing the only accent, leaves the tune as it was.
pub fn changed(take tune: Tune, change: Change) -> Tune {
  shaped = match change {
    :move(head, to) => with_head(tune, head, note => move(edit note, head, to.clamp(0, top_pitch)))
    :toggle_slur(head) => with_head(tune, head, note => toggle_slur(edit note))
    :add_lead_in(half) => with_phrase(tune, half, phrase => add_lead_in(edit phrase))
    :remove_lead_in(half) => with_phrase(tune, half, phrase => remove_lead_in(edit phrase))
    :add_accent(half) => with_phrase(tune, half, phrase => add_accent(edit phrase))
    :remove_accent(half) => with_phrase(tune, half, phrase => remove_accent(edit phrase))
    :set_b_flat(has_b_flat) => Tune { ..tune, has_b_flat }
  }

  Tune { ..shaped, name: honest_name(shaped) }
}

const altered = ", altered"

// A sheet shouldn't say "Tone VIII" over a tune that no longer is.
fn honest_name(tune: Tune) -> Text {
  plain = tune.name.strip_suffix(altered) else tune.name
  original = tones.built_in.first_where(it => it.name == plain) else return tune.name
  if original.sounds_like(tune) { plain } else { "{plain}{altered}" }
}

fn with_phrase(take tune: Tune, half: Half, change: fn(edit Phrase)) -> Tune {
  if half is :first { change(edit tune.first_half) } else { change(edit tune.second_half) }
  tune
}

fn with_head(take tune: Tune, head: Head, change: fn(edit Note)) -> Tune {
  if pitch_of(tune, head) is none { return tune }
  with_phrase(tune, head.half, phrase => {
    var note = phrase.note(head.note)
    change(edit note)
    phrase.set_note(head.note, note)
  })
}

fn move(edit note: Note, head: Head, pitch: Pitch) {
  if head.is_slur { note.slur = pitch } else { note.pitch = pitch }
}

fn toggle_slur(edit note: Note) {
  note.slur = if note.slur is none { step_from(note.pitch) } else { none }
}

fn step_from(pitch: Pitch) -> Pitch {
  if pitch > 0 { pitch - 1 } else { 1 }
}

// Notes come and go at the start of an ending, since it's counted from the end of the line.
fn add_lead_in(edit phrase: Phrase) {
  if phrase.lead_ins.size < max_lead_ins {
    phrase.lead_ins.insert(0, Note { pitch: step_from(phrase.reciting) })
  }
}

fn remove_lead_in(edit phrase: Phrase) {
  if phrase.lead_ins.size > 0 { _ = phrase.lead_ins.remove(0) }
}

fn add_accent(edit phrase: Phrase) {
  accent = Accent {
    note: Note { pitch: min(phrase.reciting + 1, top_pitch) },
    following: Note { pitch: phrase.reciting },
  }

  if phrase.accents.size < max_accents { phrase.accents.insert(0, accent) }
}

fn remove_accent(edit phrase: Phrase) {
  if phrase.accents.size > 1 { _ = phrase.accents.remove(0) }
}
