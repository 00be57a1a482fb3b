// Pointing is the marking of a psalm for chanting. This file joins the words to the tune.
import ./fitting { Role, Shape, Span }
import ./lyrics { Lyrics }
import ./reading/lines { Line }
import ./reading/rows
import ./reading/typed_words
import ./reading/verses
import ./syllables { Syllable }
import ./tune { Phrase, Pitch, Tune }

// A line as it's spoken, before any tune is chosen.
pub type Spoken {
  pub readonly line: Line,
  pub readonly syllables: List<Syllable>,
  pub readonly stresses: List<Bool>,
  pub readonly corrected: List<Bool>,
} where stresses.size == syllables.size and corrected.size == syllables.size
  claim syllables.spell(@syllables, @line.words)

pub fn speak(lyrics: Lyrics) -> List<Spoken> {
  // Every line that's read from the text is here, in order. Its type says that its syllables spell
  // it.
  claim result.map(spoken => spoken.line) == verses.lines(lyrics.text)
  claim result.flat_map(spoken => typed_words.letters_in(spoken.line.words))
    == lyrics.text.lines().flat_map(typed => verses.sung_letters(rows.read(typed)))
  claim every index, spoken in result {
    every i, syllable in spoken.syllables {
      syllable.spot.line == index
        and spoken.stresses[i] == lyrics.is_stressed(syllable)
        and spoken.corrected[i] == lyrics.is_corrected(syllable)
    }
  }

  var lines = List<Spoken>()
  for index, line in verses.lines(lyrics.text) {
    found = syllables.of_line(line, index, lyrics.divisions)
    stresses = found.map(it => lyrics.is_stressed(it))
    corrected = found.map(it => lyrics.is_corrected(it))
    lines.push(Spoken { line, syllables: found, stresses, corrected })
  }

  lines
}

// What one syllable is sung to. `role` is that of the first of its notes.
pub data Sung { notes: Span, role: Role, pitches: List<Pitch> } where pitches.size > 0

// What a line that's too short is lacking. `before` is the syllable that has the first accent.
pub type Shortfall =
  | stresses(needed: Int, found: Int)
  | syllables(needed: Int, found: Int, before: Text)

// `turn` is the syllable at which the line leaves its reciting note. A line is flagged if it has a
// `shortfall`.
pub data Pointed {
  spoken: Spoken,
  reciting: Pitch,
  sung: List<Sung>,
  turn: Int?,
  shortfall: Shortfall?,
}

pub fn Pointed.is_too_short(self) -> Bool { @shortfall is not none }

pub fn point(spoken: Spoken, tune: Tune) -> Pointed {
  spec chant = tune.phrase(spoken.line.part)
  spec shape = chant.shape()

  // Whatever the tune, the words and their stresses are those that were given.
  claim identical(result.spoken, spoken)

  // Every syllable is sung, to the pitches of its notes.
  claim result.sung.size == spoken.syllables.size and result.reciting == chant.reciting
  claim every i, sung in result.sung {
    0 <= sung.notes.first <= sung.notes.last <= shape.last_note()
      and sung.role == shape.role(sung.notes.first)
      and has_pitches(sung, chant, result.sung.get(i + 1)?.notes == sung.notes)
  }

  // The notes come in order, none is skipped, and the line ends on the last.
  claim every i in 1..result.sung.size {
    fitting.follows(result.sung[i - 1].notes, result.sung[i].notes, shape)
  }

  claim if result.sung.last() is some(sung) { sung.notes.last == shape.last_note() }

  // Accents fall on the line's last stresses, and a final stress sings the note after it too.
  claim every i, sung in result.sung { fitting.suits(sung.notes, spoken.stresses[i], shape) }
  claim every i, sung in result.sung {
    (sung.role is :accent) == fitting.is_among_last(spoken.stresses, i, shape.accents)
  }

  claim if spoken.stresses.last() == true {
    result.sung.last()?.notes == Span { first: shape.last_note() - 1, last: shape.last_note() }
  }

  // No note of the ending goes unsung without a flag, and no line is flagged that sings them all.
  claim result.is_too_short() == shape.is_too_long_for(spoken.stresses)
  claim result.is_too_short() == (result.sung.is_empty() or result.sung[0].notes.first > 1)
  claim if result.is_too_short() {
    every sung in result.sung { not sung.notes.has(1) }
  }

  claim if not result.is_too_short() {
    every note in 1..=shape.last_note() {
      any sung in result.sung { sung.notes.has(note) }
    }
  }

  // What a flag says is true of the line as it's marked.
  claim if result.shortfall is some(:stresses(needed, found)) {
    needed == chant.accents.size and found == spoken.stresses.count(it => it) and found < needed
  }

  claim if result.shortfall is some(:syllables(needed, found, before)) {
    needed == chant.lead_ins.size
      and 0 <= found < min(needed, result.sung.size)
      and result.sung[found].notes.first == needed + 1
      and before == spoken.syllables[found].text
  }

  // The mark is on the first syllable that has any pitch but the reciting note's.
  claim every i in 0..(result.turn else result.sung.size) {
    stays_on(chant.reciting, result.sung[i])
  }

  claim if result.turn is some(i) { not stays_on(chant.reciting, result.sung[i]) }

  phrase = tune.phrase(spoken.line.part)
  spans = fitting.fit(spoken.stresses, phrase.shape())
  sung =
    List.filled_by(spans.size, i => sing(phrase, spans[i], is_shared: spans.get(i + 1) == spans[i]))
  prove every i, span in spans { sung[i].notes == span }
  Pointed {
    spoken,
    reciting: phrase.reciting,
    sung,
    turn: sung.find_where(it => it.pitches.any(pitch => pitch != phrase.reciting)),
    shortfall: shortfall(spoken, spans, phrase.shape()),
  }
}

// A note that goes on into the next syllable leaves its slur for that one. Where a syllable has two
// notes, a pitch of the second isn't struck again if it's already sounding.
spec fn has_pitches(sung: Sung, phrase: Phrase, goes_on: Bool) -> Bool {
  first = phrase.note(sung.notes.first)
  if goes_on { return sung.pitches == [first.pitch] }
  if sung.notes.last == sung.notes.first { return sung.pitches == first.pitches() }
  second = phrase.note(sung.notes.last)
  onset = if second.pitch == (first.slur else first.pitch) { [] } else { [second.pitch] }
  slur = if second.slur is some(pitch) and pitch != second.pitch { [pitch] } else { [] }
  sung.pitches == first.pitches() + onset + slur
}

spec fn stays_on(reciting: Pitch, sung: Sung) -> Bool {
  every pitch in sung.pitches { pitch == reciting }
}

// Of the syllables that share a note, only the last sings its slur.
fn sing(phrase: Phrase, span: Span, is_shared: Bool) -> Sung {
  note = phrase.note(span.first)
  var pitches: List<Pitch> = if is_shared { [note.pitch] } else { note.pitches() }
  if span.last > span.first {
    for pitch in phrase.note(span.last).pitches() {
      if pitches.last() != pitch { pitches.push(pitch) }
    }
  }

  Sung { notes: span, role: phrase.shape().role(span.first), pitches }
}

fn shortfall(spoken: Spoken, spans: [Span], shape: Shape) -> Shortfall? {
  proved require spans == fitting.fit(spoken.stresses, shape)
  claim if result is some(:syllables(_, found, _)) {
    0 <= found < min(shape.lead_ins, spans.size) and spans[found].first == shape.lead_ins + 1
  }

  if not shape.is_too_long_for(spoken.stresses) { return none }
  stresses = spoken.stresses.count(is_stressed => is_stressed)
  if stresses < shape.accents { return :stresses(shape.accents, stresses) }
  accent = spans.find_where(span => shape.role(span.first) is :accent)
    else panic("a stress gets an accent")
  :syllables(shape.lead_ins, accent, spoken.syllables[accent].text)
}

pub fn Shortfall.sentence(self) -> Text {
  // The two figures are never swapped or dropped.
  claim match self {
    :stresses(needed, found) | :syllables(needed, found, _) => result.starts_with(
      "Too short: the tune needs " + decimal_with_commas(needed) + " "
    ) and result.ends_with("this line has {found}.")
  }

  match self {
    :stresses(needed, found) => "Too short: the tune needs {needed.with_noun("stress", "stresses")}, and this line has {found}."
    :syllables(needed, found, before) => "Too short: the tune needs {needed.with_noun("syllable", "syllables")} before “{before}”, and this line has {found}."
  }
}

// The whole sheet.
pub fn point_all(lines: [Spoken], tune: Tune) -> List<Pointed> {
  claim result.size == lines.size
  claim every i, line in lines { identical(result[i], point(line, tune)) }

  // A tune's card gives the number of flags that choosing it would bring.
  claim result.count(it => it.is_too_short()) == count_too_short(lines, tune)

  lines.map(line => point(line, tune))
}

// Every tune's card asks this, so it doesn't work out the notes.
pub fn count_too_short(lines: [Spoken], tune: Tune) -> Int {
  lines.count(it => tune.phrase(it.line.part).shape().is_too_long_for(it.stresses))
}

// The positions of the lines that are flagged as too short.
pub fn flagged(sheet: [Pointed]) -> List<Int> {
  claim result == range_list(0, sheet.size).filter(at => sheet[at].is_too_short())
  claim result.size == sheet.count(it => it.is_too_short())

  var found = List<Int>()
  for at, line in sheet {
    if line.is_too_short() { found.push(at) }
  }

  found
}

// The positions of the lines that need spelling out, which no tune can change.
pub fn to_spell_out(lines: [Spoken]) -> List<Int> {
  claim result == range_list(0, lines.size).filter(at => lines[at].line.needs_spelling_out())

  var found = List<Int>()
  for at, spoken in lines {
    if spoken.line.needs_spelling_out() { found.push(at) }
  }

  found
}

pub type Move = up | down

// How the pitch moves into a syllable and within it, for the arrows over it.
pub fn Pointed.moves(self, at: Int) -> List<Move> {
  spec path =
    [if at == 0 { @reciting } else { @sung[at - 1].pitches.last() else 0 }] + @sung[at].pitches
  claim result == range_list(1, path.size).flat_map(i => arrow(path[i - 1], path[i]))

  var moves = List<Move>()
  var previous = if at == 0 { @reciting } else { @sung[at - 1].last_pitch() }
  for pitch in @sung[at].pitches {
    if pitch != previous {
      moves.push(if pitch > previous { :up } else { :down })
    }

    previous = pitch
  }

  moves
}

spec fn arrow(from: Int, to: Int) -> [Move] {
  if to > from { [:up] } else if to < from { [:down] } else { [] }
}

fn Sung.last_pitch(self) -> Pitch { @pitches[@pitches.size - 1] }

// The positions of each word's syllables.
pub fn Spoken.by_word(self) -> List<List<Int>> {
  // The sheet is drawn word by word, so this has to give each syllable once, in order.
  claim result.flat_map(positions => positions) == range_list(0, @syllables.size)

  // Every word has a syllable, and only its own.
  claim result.size == @line.words.size
  claim every word, positions in result {
    not positions.is_empty() and every at in positions { @syllables.get(at)?.spot.word == word }
  }

  var words = List<List<Int>>()
  for at, syllable in @syllables {
    invariant words.size == if at == 0 { 0 } else { @syllables[at - 1].spot.word + 1 }
    invariant words.flat_map(positions => positions) == range_list(0, at)
    invariant every word, positions in words {
      not positions.is_empty() and every i in positions { @syllables.get(i)?.spot.word == word }
    }

    if syllable.from == 0 { words.push([at]) } else { words[words.size - 1].push(at) }
  }

  words
}
