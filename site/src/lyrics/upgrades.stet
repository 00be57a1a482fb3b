// Opens the lyrics that earlier versions saved. Each upgrade keeps the text and divisions, and
// moves the corrections to where the next version finds their words.
part of lyrics

pub Lyrics is Json {
  version = 4

  fn upgrade(take old: LyricsV3) -> Lyrics {
    // Otherwise one old psalm could keep them all from opening.
    claim never panics
    claim terminates

    claim result.text == old.text and identical(result.divisions, old.divisions)

    moved = renumbering.from_version_3(old.text)
    Lyrics {
      text: old.text,
      divisions: old.divisions,
      corrections: moved_corrections(old.corrections, moved),
      waiting: with_extents(moved_waiting(old.waiting, moved), old.text),
    }
  }
}

// Lyrics as they were saved while a number's letter was sung, and a colon straight after a
// direction parted its line.
data LyricsV3 {
  text: Text = "",
  divisions: Divisions = Map(),
  corrections: List<Correction> = [],
  waiting: List<OldWaiting> = [],
}

pub LyricsV3 is Json {
  version = 3
  removed = ["checkpoint"]

  fn upgrade(take old: LyricsV2) -> LyricsV3 {
    claim never panics
    claim terminates

    claim result.text == old.text and identical(result.divisions, old.divisions)

    moved = renumbering.from_version_2(old.text)
    LyricsV3 {
      text: old.text,
      divisions: old.divisions,
      corrections: moved_corrections(old.corrections, moved),
      waiting: moved_waiting(old.waiting, moved),
    }
  }
}

// Lyrics as they were saved while every colon was punctuation.
data LyricsV2 {
  text: Text = "",
  divisions: Divisions = Map(),
  corrections: List<Correction> = [],
  waiting: List<OldWaiting> = [],
}

pub LyricsV2 is Json {
  version = 2
  removed = ["checkpoint"]

  fn upgrade(take old: LyricsV1) -> LyricsV2 {
    claim never panics
    claim terminates

    claim result.text == old.text and identical(result.divisions, old.divisions)

    moved = renumbering.from_version_1(old.text)
    LyricsV2 {
      text: old.text,
      divisions: old.divisions,
      corrections: moved_corrections(old.corrections, moved),
      waiting: moved_waiting(old.waiting, moved),
    }
  }
}

// Lyrics as they were saved while cues and directions were sung.
data LyricsV1 {
  text: Text = "",
  divisions: Divisions = Map(),
  corrections: List<Correction> = [],
  waiting: List<OldWaiting> = [],
}

pub LyricsV1 is Json

// Up to version 3, a hidden word was known by the word that held its letters, at one end.
data OldWaiting is Json { context: Context, letter: Int, is_stressed: Bool, holder: Holder? = none }
data Holder is Json { spot: Spot, is_front: Bool = false }

fn moved_corrections(corrections: [Correction], moved: Map<Spot, Moved>) -> List<Correction> {
  corrections.filter_map(it => {
    to = try moved.get(it.spot)
    if it.letter < to.dropped { return none }
    Correction { ..it, spot: to.spot, letter: it.letter - to.dropped }
  })
}

fn moved_waiting(waiting: [OldWaiting], moved: Map<Spot, Moved>) -> List<OldWaiting> {
  waiting.map(it => OldWaiting { ..it, holder: renumbered(it.holder, moved) })
}

fn renumbered(holder: Holder?, moved: Map<Spot, Moved>) -> Holder? {
  held = try holder
  Holder { ..held, spot: (try moved.get(held.spot)).spot }
}

fn with_extents(waiting: [OldWaiting], text: Str) -> List<Waiting> {
  letters = extents.of_lines(verses.read(text), text)
  waiting.map(it => {
    trace = Trace {
      letter: it.letter,
      is_stressed: it.is_stressed,
      contexts: [it.context],
      twins: [],
      is_fresh: false,
      sought: [],
    }

    Waiting(trace, it.extent(text, letters))
  })
}

fn OldWaiting.extent(self, text: Str, lines: [List<Extent>]) -> Extent? {
  held = try @holder
  whole = try lines.get(held.spot.line)?.get(held.spot.word)
  if not 0 <= whole.from <= whole.to <= text.size { return none }
  letters = text.bytes[whole.from..whole.to].lower_ascii()
  (before, after) = if held.is_front {
    letters.cut_bytes(@context.word)
  } else {
    letters.cut_last_bytes(@context.word)
  }

  Extent { from: whole.from + before.size, to: whole.to - (try after).size }
}
