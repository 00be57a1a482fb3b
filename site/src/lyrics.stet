// A psalm's words, with the corrections that have been made to them. Nothing here knows of a tune,
// and only this file can change a correction.
import json { Json }
import ./edits { Extent }
import ./matching { Context, Matching, Passage }
import ./renumbering { Moved }
import ./syllables { Divisions, Spot, Syllable }
import ./verses { Line, Word }

// A correction belongs to a letter, so it outlasts a change in how its word is divided.
data Correction is Json { spot: Spot, letter: Int, is_stressed: Bool }

// A correction whose word isn't sung, which waits in case it comes back. `hidden_at` is where its
// letters are, if they're only in a direction or run into another word.
data Waiting is Json { context: Context, letter: Int, is_stressed: Bool, hidden_at: Extent? = none }

const max_waiting = 500

pub type Lyrics {
  pub readonly text: Text = "",
  pub readonly divisions: Divisions = Map(),
  corrections: List<Correction> = [],
  waiting: List<Waiting> = [],
}

pub Lyrics is Json {
  version = 4

  fn upgrade(take old: LyricsV3) -> Lyrics {
    // Otherwise one old psalm could keep them all from opening.
    claim never panics
    claim terminates

    claim result.text == old.text and identical(result.divisions, old.divisions)

    moved = renumbering.from_version_3(old.text)
    Lyrics {
      text: old.text,
      divisions: old.divisions,
      corrections: moved_corrections(old.corrections, moved),
      waiting: with_extents(moved_waiting(old.waiting, moved), old.text),
    }
  }
}

// Lyrics as they were saved while a number's letter was sung, and a colon straight after a
// direction parted its line.
data LyricsV3 {
  text: Text = "",
  divisions: Divisions = Map(),
  corrections: List<Correction> = [],
  waiting: List<OldWaiting> = [],
}

pub LyricsV3 is Json {
  version = 3
  removed = ["checkpoint"]

  fn upgrade(take old: LyricsV2) -> LyricsV3 {
    claim never panics
    claim terminates

    claim result.text == old.text and identical(result.divisions, old.divisions)

    moved = renumbering.across_colons(old.text)
    LyricsV3 {
      text: old.text,
      divisions: old.divisions,
      corrections: moved_corrections(old.corrections, moved),
      waiting: moved_waiting(old.waiting, moved),
    }
  }
}

// Lyrics as they were saved while every colon was punctuation.
data LyricsV2 {
  text: Text = "",
  divisions: Divisions = Map(),
  corrections: List<Correction> = [],
  waiting: List<OldWaiting> = [],
}

pub LyricsV2 is Json {
  version = 2
  removed = ["checkpoint"]

  fn upgrade(take old: LyricsV1) -> LyricsV2 {
    claim never panics
    claim terminates

    claim result.text == old.text and identical(result.divisions, old.divisions)

    moved = renumbering.by_old_spot(old.text)
    LyricsV2 {
      text: old.text,
      divisions: old.divisions,
      corrections: moved_corrections(old.corrections, moved),
      waiting: moved_waiting(old.waiting, moved),
    }
  }
}

// Lyrics as they were saved while cues and directions were sung.
data LyricsV1 {
  text: Text = "",
  divisions: Divisions = Map(),
  corrections: List<Correction> = [],
  waiting: List<OldWaiting> = [],
}

pub LyricsV1 is Json

// Up to version 3, a hidden word was known by the word that held its letters, at one end.
data OldWaiting is Json { context: Context, letter: Int, is_stressed: Bool, holder: Holder? = none }
data Holder is Json { spot: Spot, is_front: Bool = false }

fn moved_corrections(corrections: [Correction], moved: Map<Spot, Moved>) -> List<Correction> {
  corrections.filter_map(it => {
    to = try moved.get(it.spot)
    if it.letter < to.dropped { return none }
    Correction { ..it, spot: to.spot, letter: it.letter - to.dropped }
  })
}

fn moved_waiting(waiting: [OldWaiting], moved: Map<Spot, Moved>) -> List<OldWaiting> {
  waiting.map(it => OldWaiting { ..it, holder: renumbered(it.holder, moved) })
}

fn renumbered(holder: Holder?, moved: Map<Spot, Moved>) -> Holder? {
  held = try holder
  Holder { ..held, spot: (try moved.get(held.spot)).spot }
}

fn with_extents(waiting: [OldWaiting], text: Str) -> List<Waiting> {
  extents = verses.read(text).extents(text)
  waiting.map(it => Waiting {
    context: it.context,
    letter: it.letter,
    is_stressed: it.is_stressed,
    hidden_at: it.extent(text, extents),
  })
}

fn OldWaiting.extent(self, text: Str, extents: [List<Extent>]) -> Extent? {
  held = try @holder
  whole = try extents.get(held.spot.line)?.get(held.spot.word)
  if not 0 <= whole.from <= whole.to <= text.size { return none }
  letters = text.bytes[whole.from..whole.to].lower_ascii()
  (before, after) = if held.is_front {
    letters.cut_bytes(@context.word)
  } else {
    letters.cut_last_bytes(@context.word)
  }

  Extent { from: whole.from + before.size, to: whole.to - (try after).size }
}

pub fn Lyrics.new(text: Str) -> Lyrics { Lyrics { text } }

fn Correction.is_on(self, syllable: Syllable) -> Bool {
  @spot == syllable.spot and syllable.from <= @letter < syllable.to
}

pub fn Lyrics.is_corrected(self, syllable: Syllable) -> Bool {
  @corrections.any(it => it.is_on(syllable))
}

pub fn Lyrics.is_stressed(self, syllable: Syllable) -> Bool {
  if not @is_corrected(syllable) { return syllable.seems_stressed }
  @corrections.any(it => it.is_on(syllable) and it.is_stressed)
}

// Going back to the estimate takes the correction away.
pub fn Lyrics.flip_stress(edit self, syllable: Syllable) {
  claim @is_stressed(syllable) != (old self).is_stressed(syllable)
  claim every other: Syllable {
    if are_apart(syllable, other) { @is_stressed(other) == (old self).is_stressed(other) }
  }

  claim @text == old @text and identical(@divisions, old @divisions)

  is_stressed = not @is_stressed(syllable)
  @corrections.retain(it => not it.is_on(syllable))
  if is_stressed != syllable.seems_stressed {
    @corrections.push(Correction { spot: syllable.spot, letter: syllable.vowel, is_stressed })
  }
}

spec fn are_apart(a: Syllable, b: Syllable) -> Bool {
  a.spot != b.spot or a.to <= b.from or b.to <= a.from
}

// So the claim on `flip_stress` is about every other syllable of the line. Those of other lines are
// apart by their spots.
pub proof fn syllables_are_apart(found: [Syllable], words: [Word], earlier: Size, later: Size) {
  require syllables.spell(found, words) and earlier < later < found.size
  claim are_apart(found[earlier], found[later])
  claim (found[earlier].spot.word, found[earlier].to) <= (found[later].spot.word, found[later].from)

  if earlier < later - 1 { syllables_are_apart(found, words, earlier, later - 1) }
}

pub fn Lyrics.forget_corrections(edit self) {
  claim every syllable: Syllable { @is_stressed(syllable) == syllable.seems_stressed }
  claim @text == old @text and identical(@divisions, old @divisions)

  @corrections.clear()
  @waiting.clear()
}

// Divides a word wherever it appears, or with none goes back to the estimate.
pub fn Lyrics.divide(edit self, key: Str, starts: List<Int>?) {
  claim @text == old @text and @corrections == old @corrections
  claim @divisions.get(key) == starts
  claim every other, kept in old @divisions { other == key or @divisions.get(other) == kept }

  if starts is some(chosen) { @divisions[key] = chosen } else { _ = @divisions.swap_remove(key) }
}

// Replaces the text, and has each correction follow its word. `typed` is the part of it that was
// just typed or pasted.
pub fn Lyrics.retype(edit self, text: Str, typed: Extent? = none) {
  claim @text == text and identical(@divisions, old @divisions)

  // An edit that leaves the sung words alone, as a whole direction does, moves no correction.
  claim if keys_of(text) == keys_of(old @text) { @corrections == old @corrections }

  was = replace(edit @text, text)
  (earlier, later, change) = (Passage(was), Passage(text), edits.between(was, text, typed))
  for edit it in @waiting {
    if it.hidden_at is some(letters) { it.hidden_at = change.moved(letters) }
  }

  if earlier.keys != later.keys { @follow(matching.between(earlier, later, change)) }
}

spec fn keys_of(text: Str) -> [List<Text>] { verses.lines(text).map(line => line.keys()) }

fn Lyrics.follow(edit self, words: Matching) {
  // If a deleted word's twin is deleted too, it's the twin that's expected back.
  gone = Set.of(words.removed.values())
  @waiting.retain(it => it.hidden_at is not none or not gone.has(it.context))

  var leaving = List<Waiting>()
  for correction in replace(edit @corrections, []) {
    if words.kept.get(correction.spot) is some(spot) {
      @corrections.push(Correction { ..correction, spot })
    } else if words.removed.get(correction.spot) is some(context) {
      leaving.push(Waiting {
        context,
        letter: correction.letter,
        is_stressed: correction.is_stressed,
        hidden_at: words.hidden.get(correction.spot),
      })
    }
  }

  // A word that has been corrected since keeps its newer correction.
  corrected = Set.of(@corrections.map(it => it.spot))
  for it in replace(edit @waiting, []) {
    match it.found_in(words) {
      some(spot) => if not corrected.has(spot) {
        @corrections.push(Correction { spot, letter: it.letter, is_stressed: it.is_stressed })
      }
      none => @waiting.push(it)
    }
  }

  @waiting.append(leaving)
  @waiting.remove_range(0, max(@waiting.size - max_waiting, 0))
}

// A hidden word waits for its own letters, and a deleted one for its like between the same
// neighbors.
fn Waiting.found_in(self, words: Matching) -> Spot? {
  if @hidden_at is some(letters) {
    words.standing.get(letters)
  } else {
    words.arrived.get(@context)
  }
}
