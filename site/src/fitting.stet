// Fits the ending of a tune to the stresses of one line. Nothing here knows any pitches or words.
//
// A phrase's notes are numbered in the order that they're sung. Note 0 is the reciting note, then
// come the lead-in notes, and then each accented note with the note that follows it:
//
//     0          1        2        3        4
//     reciting   lead-in  lead-in  accent   following

pub const max_lead_ins = 4
pub const max_accents = 3

pub type LeadInCount = Int where 0 <= it <= max_lead_ins
pub type AccentCount = Int where 1 <= it <= max_accents

pub data Shape { lead_ins: LeadInCount, accents: AccentCount }

pub type Role = reciting | lead_in | accent | following

pub fn Shape.last_note(self) -> Int { @lead_ins + 2 * @accents }

pub fn Shape.role(self, note: Int) -> Role {
  if note <= 0 { return :reciting }
  if note <= @lead_ins { return :lead_in }
  if (note - @lead_ins) % 2 == 1 { :accent } else { :following }
}

// The notes that one syllable is sung to. They differ only when an accent has no weak syllable
// after it, and so has to carry its following note too.
pub data Span { first: Int, last: Int }

pub spec fn Span.has(self, note: Int) -> Bool { @first <= note <= @last }

// A line is too short unless it has a stress for each accent, after a syllable for each lead-in.
pub fn Shape.is_too_long_for(self, stresses: [Bool]) -> Bool {
  stresses_from(stresses, @lead_ins) < @accents
}

fn stresses_from(stresses: [Bool], at: Size) -> Int {
  stresses[min(at, stresses.size)..].count(is_stressed => is_stressed)
}

// Gives each syllable its notes, working backward from the end of the line. A line that's too short
// runs out of syllables on the way, and so begins partway through the ending.
pub fn fit(stresses: [Bool], shape: Shape) -> List<Span> {
  // Every syllable has a note of the phrase.
  claim result.size == stresses.size
  claim every span in result { 0 <= span.first <= span.last <= shape.last_note() }

  // The notes come in order, none is skipped, and the line ends on the last.
  claim every i in 1..result.size { follows(result[i - 1], result[i], shape) }
  claim if result.last() is some(span) { span.last == shape.last_note() }

  // No accented note falls on a weak syllable, and no stress in the ending is passed over.
  claim every i, span in result { suits(span, stresses[i], shape) }
  claim every i, span in result {
    (shape.role(span.first) is :accent) == is_among_last(stresses, i, shape.accents)
  }

  // Notes are left out of the ending if the line is too short, and only then.
  claim shape.is_too_long_for(stresses) == (result.is_empty() or result[0].first > 1)
  claim every span in result { result[0].first <= span.first }
  claim if result.first() is some(start) {
    every note in start.first..=shape.last_note() {
      any span in result { span.has(note) }
    }
  }

  // With a stress for each accent, a short line leaves out only lead-in notes.
  claim if result.first() is some(start)
      and start.first > 1
      and stresses_from(stresses, 0) >= shape.accents {
    first_accent = shape.lead_ins + 1 - start.first
    0 <= first_accent < result.size
      and every i in 0..=first_accent { result[i].first == start.first + i }
  }

  var spans = List.filled(stresses.size, Span { first: 0, last: 0 })
  var next_note = shape.last_note() + 1
  var at = stresses.size
  while at > 0 {
    invariant spans.size == stresses.size and 0 <= at <= spans.size and 0 <= next_note
    invariant next_note == if at < spans.size { spans[at].first } else { shape.last_note() + 1 }

    // The first step backward gave the line's last syllable the last note.
    invariant if at < spans.size { spans[spans.size - 1].last == shape.last_note() }
    invariant every i in at..spans.size {
      0 <= spans[i].first <= spans[i].last <= shape.last_note()
    }

    invariant every i in at..spans.size { suits(spans[i], stresses[i], shape) }
    invariant every i in at + 1..spans.size { follows(spans[i - 1], spans[i], shape) }
    invariant has_reached(next_note, stresses, at, shape)
    invariant every i in at..spans.size {
      (shape.role(spans[i].first) is :accent) == is_among_last(stresses, i, shape.accents)
    }

    invariant every i in at..spans.size { next_note <= spans[i].first }
    invariant every note in next_note..=shape.last_note() {
      any i in at..spans.size { spans[i].has(note) }
    }

    at -= 1
    spans[at] = span_before(next_note, stresses[at], shape)
    next_note = spans[at].first
  }

  spans
}

fn span_before(next_note: Int, is_stressed: Bool, shape: Shape) -> Span {
  note = max(next_note - 1, 0)
  match shape.role(note) {
    // An accent waits for a stress, and the weak syllables until then share its following note.
    :accent if not is_stressed => Span { first: next_note, last: next_note }
    :following if is_stressed => Span { first: note - 1, last: note }
    else => Span { first: note, last: note }
  }
}

// The tune moves on by one note, or stays on a note that any number of syllables can share.
pub spec fn follows(before: Span, after: Span, shape: Shape) -> Bool {
  after.first == before.last + 1
    or (after.first == before.last and shape.role(after.first) is :reciting | :following)
}

// An accent needs a stress, and is the only note that shares its syllable with another.
pub spec fn suits(span: Span, is_stressed: Bool, shape: Shape) -> Bool {
  match shape.role(span.first) {
    :accent => is_stressed and span.last <= span.first + 1
    :following => not is_stressed and span.last == span.first
    else => span.last == span.first
  }
}

// Whether the syllable at `at` is one of the line's last `count` stresses.
pub spec fn is_among_last(stresses: [Bool], at: Size, count: Int) -> Bool {
  at < stresses.size and stresses[at] and stresses_from(stresses, at) <= count
}

// Says how far back the syllables from `at` onward get in the tune. Each stress uses up an accent,
// and after that each syllable uses up a lead-in note.
spec fn has_reached(note: Int, stresses: [Bool], at: Size, shape: Shape) -> Bool {
  if note > shape.lead_ins + 1 {
    return stresses_from(stresses, at) == (shape.last_note() + 1 - note) / 2
  }

  first_accent = at + shape.lead_ins + 1 - note
  first_accent < stresses.size
    and stresses_from(stresses, first_accent) >= shape.accents
    and (note == 0 or stresses_from(stresses, first_accent + 1) < shape.accents)
}
