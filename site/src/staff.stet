// Pieces of a treble staff. Each draws the five lines right across the box that it's given, so
// pieces join up when they're put side by side, and wrap along with their words.
import ./fitting { Role }
import ./tune { Phrase, Pitch, Tune, b_natural }

const height = 58
const middle_c_y = 50
const step_height = 4
const head_spacing = 11

fn y_of(pitch: Int) -> Int { middle_c_y - step_height * pitch }

view Lines() {
  <path class="lines" d="M-400 10H400M-400 18H400M-400 26H400M-400 34H400M-400 42H400"/>
}

pub view Clef(has_b_flat: Bool) {
  width = if has_b_flat { 34 } else { 24 }

  <svg class="staff" viewBox="0 0 {width} {height}" style.--width="{width}" aria-hidden="true">
    <Lines/>
    <path
      class="clef"
      d="M12.5 38C8.5 37 8 30.5 13 30C20 29.5 20.5 41 12 41.5C2.5 42 1.5 31 7 24.5C11 20 15.5 16 15 8C14.7 2 9.5 3 9 11C8.7 18 13 35 14.2 47C14.7 54 7 55 6.7 50"
    />
    <circle cx="8.2" cy="49.6" r="2.1"/>
    if has_b_flat {
      <path class="flat" d="M25 {y_of(b_natural) - 13}v17c8 -5 6 -10 0 -6"/>
    }
  </svg>
}

// Carries the staff over something that isn't sung.
pub view BlankStaff() {
  <svg class="staff notes" viewBox="0 0 4 {height}" style.--width="4" aria-hidden="true">
    <Lines/>
  </svg>
}

// The notes of one syllable, under a slur if there are several.
pub view Notes(pitches: [Pitch], role: Role) {
  width = head_spacing * pitches.size + 4

  <svg
    class="staff notes {role.name}"
    viewBox="0 0 {width} {height}"
    style.--width="{width}"
    aria-hidden="true"
  >
    <Lines/>
    for i, pitch in pitches key i { <Head x={7 + head_spacing * i} pitch={pitch}/> }

    // The tick still shows an accent when the sheet is printed in black.
    if role is :accent { <path class="tick" d="M6 {tick_y(pitches[0])}l3 -4"/> }
    if pitches.size > 1 { <path class="slur" d={slur_path(pitches)}/> }
  </svg>
}

view Head(x: Int, pitch: Pitch) {
  y = y_of(pitch)

  if pitch == 0 { <path class="ledger" d="M{x - 7} {y}h14"/> }
  <ellipse cx={x} cy={y} rx="4.6" ry="3.3" transform="rotate(-20 {x} {y})"/>
}

// A tick goes above the staff, unless its note is in the way.
fn tick_y(pitch: Pitch) -> Int {
  if pitch > 8 { 50 } else { 6 }
}

fn slur_path(pitches: [Pitch]) -> Text {
  end_x = 7 + head_spacing * (pitches.size - 1)
  top = y_of(pitches.max() else 0) - 11
  "M6 {y_of(pitches[0]) - 6}Q{(7 + end_x) / 2} {top} {end_x + 1} {y_of(pitches[pitches.size - 1]) - 6}"
}

// A reciting note is written as a long open note, since it stands for any number of syllables.
pub view RecitingNote(pitch: Pitch) {
  y = y_of(pitch)

  <svg class="staff" viewBox="0 0 30 {height}" style.--width="30" aria-hidden="true">
    <Lines/>
    if pitch == 0 { <path class="ledger" d="M3 {y}h24"/> }
    <path class="breve" d="M7 {y - 5}v10M23 {y - 5}v10M7 {y - 3}h16M7 {y + 3}h16"/>
  </svg>
}

// A whole phrase, without words.
view PhraseStaff(phrase: Phrase) {
  shape = phrase.shape()

  <span class="phrase">
    <RecitingNote pitch={phrase.reciting}/>
    for number in 1..=shape.last_note() {
      <Notes pitches={phrase.note(number).pitches()} role={shape.role(number)}/>
    }
  </span>
}

pub view TuneStaff(tune: Tune) {
  <span class="tune-staff" role="img" aria-label={tune.spelled_out()}>
    <Clef has_b_flat={tune.has_b_flat}/>
    <PhraseStaff phrase={tune.first_half}/>
    <PhraseStaff phrase={tune.second_half}/>
  </span>
}
