// A psalm's words, with the corrections that have been made to them. Nothing here knows of a tune,
// and only this file can change a correction.
import json { Json }
import ./matching { Context, Holder, Matching }
import ./renumbering { Moved }
import ./syllables { Divisions, Spot, Syllable }
import ./verses { Line, Word }

// A correction belongs to a letter, so it outlasts a change in how its word is divided.
data Correction is Json { spot: Spot, letter: Int, is_stressed: Bool }

// A correction whose word has been deleted or run into another, which waits in case it comes back.
data Waiting is Json { context: Context, letter: Int, is_stressed: Bool, holder: Holder? = none }

const max_waiting = 500

// How things stood before a brace was last typed or deleted, which its partner may bring back.
data Checkpoint is Json { text: Text, corrections: List<Correction>, waiting: List<Waiting> }

pub type Lyrics {
  pub readonly text: Text = "",
  pub readonly divisions: Divisions = Map(),
  corrections: List<Correction> = [],
  waiting: List<Waiting> = [],
  checkpoint: Checkpoint? = none,
}

pub Lyrics is Json {
  version = 4

  fn upgrade(take old: LyricsV3) -> Lyrics {
    // Otherwise one old psalm could keep them all from opening.
    claim never panics
    claim terminates

    claim result.text == old.text and identical(result.divisions, old.divisions)

    moved = renumbering.from_version_3(old.text)
    Lyrics {
      text: old.text,
      divisions: old.divisions,
      corrections: moved_corrections(old.corrections, moved),
      waiting: moved_waiting(old.waiting, moved),
      checkpoint: old.checkpoint.map(it => it.moved(renumbering.from_version_3(it.text))),
    }
  }
}

// Lyrics as they were saved while a number's letter was sung, and a colon straight after a
// direction parted its line.
data LyricsV3 {
  text: Text = "",
  divisions: Divisions = Map(),
  corrections: List<Correction> = [],
  waiting: List<Waiting> = [],
  checkpoint: Checkpoint? = none,
}

pub LyricsV3 is Json {
  version = 3

  fn upgrade(take old: LyricsV2) -> LyricsV3 {
    claim never panics
    claim terminates

    claim result.text == old.text and identical(result.divisions, old.divisions)

    moved = renumbering.across_colons(old.text)
    LyricsV3 {
      text: old.text,
      divisions: old.divisions,
      corrections: moved_corrections(old.corrections, moved),
      waiting: moved_waiting(old.waiting, moved),
      checkpoint: old.checkpoint.map(it => it.moved(renumbering.across_colons(it.text))),
    }
  }
}

fn Checkpoint.moved(self, moved: Map<Spot, Moved>) -> Checkpoint {
  Checkpoint {
    text: @text,
    corrections: moved_corrections(@corrections, moved),
    waiting: moved_waiting(@waiting, moved),
  }
}

// Lyrics as they were saved while every colon was punctuation.
data LyricsV2 {
  text: Text = "",
  divisions: Divisions = Map(),
  corrections: List<Correction> = [],
  waiting: List<Waiting> = [],
  checkpoint: Checkpoint? = none,
}

pub LyricsV2 is Json {
  version = 2

  fn upgrade(take old: LyricsV1) -> LyricsV2 {
    claim never panics
    claim terminates

    claim result.text == old.text and identical(result.divisions, old.divisions)

    moved = renumbering.by_old_spot(old.text)
    LyricsV2 {
      text: old.text,
      divisions: old.divisions,
      corrections: moved_corrections(old.corrections, moved),
      waiting: moved_waiting(old.waiting, moved),
    }
  }
}

// Lyrics as they were saved while cues and directions were sung.
data LyricsV1 {
  text: Text = "",
  divisions: Divisions = Map(),
  corrections: List<Correction> = [],
  waiting: List<Waiting> = [],
}

pub LyricsV1 is Json

fn moved_corrections(corrections: [Correction], moved: Map<Spot, Moved>) -> List<Correction> {
  corrections.filter_map(it => {
    to = try moved.get(it.spot)
    if it.letter < to.dropped { return none }
    Correction { ..it, spot: to.spot, letter: it.letter - to.dropped }
  })
}

fn moved_waiting(waiting: [Waiting], moved: Map<Spot, Moved>) -> List<Waiting> {
  waiting.map(it => Waiting { ..it, holder: renumbered(it.holder, moved) })
}

fn renumbered(holder: Holder?, moved: Map<Spot, Moved>) -> Holder? {
  held = try holder
  Holder { ..held, spot: (try moved.get(held.spot)).spot }
}

pub fn Lyrics.new(text: Str) -> Lyrics { Lyrics { text } }

fn Correction.is_on(self, syllable: Syllable) -> Bool {
  @spot == syllable.spot and syllable.from <= @letter < syllable.to
}

pub fn Lyrics.is_corrected(self, syllable: Syllable) -> Bool {
  @corrections.any(it => it.is_on(syllable))
}

pub fn Lyrics.is_stressed(self, syllable: Syllable) -> Bool {
  if not @is_corrected(syllable) { return syllable.seems_stressed }
  @corrections.any(it => it.is_on(syllable) and it.is_stressed)
}

// Going back to the estimate takes the correction away.
pub fn Lyrics.flip_stress(edit self, syllable: Syllable) {
  claim @is_stressed(syllable) != (old self).is_stressed(syllable)
  claim every other: Syllable {
    if are_apart(syllable, other) { @is_stressed(other) == (old self).is_stressed(other) }
  }

  claim @text == old @text and identical(@divisions, old @divisions)

  is_stressed = not @is_stressed(syllable)
  @checkpoint = none
  @corrections.retain(it => not it.is_on(syllable))
  if is_stressed != syllable.seems_stressed {
    @corrections.push(Correction { spot: syllable.spot, letter: syllable.vowel, is_stressed })
  }
}

spec fn are_apart(a: Syllable, b: Syllable) -> Bool {
  a.spot != b.spot or a.to <= b.from or b.to <= a.from
}

// So the claim on `flip_stress` is about every other syllable of the line. Those of other lines are
// apart by their spots.
pub proof fn syllables_are_apart(found: [Syllable], words: [Word], earlier: Size, later: Size) {
  require syllables.spell(found, words) and earlier < later < found.size
  claim are_apart(found[earlier], found[later])
  claim (found[earlier].spot.word, found[earlier].to) <= (found[later].spot.word, found[later].from)

  if earlier < later - 1 { syllables_are_apart(found, words, earlier, later - 1) }
}

pub fn Lyrics.forget_corrections(edit self) {
  claim every syllable: Syllable { @is_stressed(syllable) == syllable.seems_stressed }
  claim @text == old @text and identical(@divisions, old @divisions)

  @corrections.clear()
  @waiting.clear()
  @checkpoint = none
}

// Divides a word wherever it appears, or with none goes back to the estimate.
pub fn Lyrics.divide(edit self, key: Str, starts: List<Int>?) {
  claim @text == old @text and @corrections == old @corrections
  claim @divisions.get(key) == starts
  claim every other, kept in old @divisions { other == key or @divisions.get(other) == kept }

  if starts is some(chosen) { @divisions[key] = chosen } else { _ = @divisions.swap_remove(key) }
}

// Replaces the text, and has each correction follow its word.
pub fn Lyrics.retype(edit self, text: Str) {
  claim @text == text and identical(@divisions, old @divisions)

  // An edit that leaves the sung words alone, as a whole direction does, moves no correction.
  claim if keys_of(text) == keys_of(old @text) and open_braces(text) == open_braces(old @text) {
    @corrections == old @corrections
  }

  keys = keys_of(text)
  if open_braces(text) != open_braces(@text) { @pass_brace(text, keys) }
  earlier = keys_of(@text)
  if earlier != keys {
    @follow(matching.between(earlier, keys, keys_of(common_start(@text, text))))
  }

  @text = text
}

// Half a direction is sung, or else hides the words as far as the next one. Following corrections
// through that can mistake a word for its twin, so once it's whole or gone they're simply put back.
fn Lyrics.pass_brace(edit self, text: Str, keys: [List<Text>]) {
  if @checkpoint.take() is some(before)
      and open_braces(before.text) == open_braces(text)
      and keys_of(before.text) == keys {
    (@text, @corrections, @waiting) = (before.text, before.corrections, before.waiting)
  } else {
    @checkpoint = Checkpoint { text: @text, corrections: @corrections, waiting: @waiting }
  }
}

fn open_braces(text: Str) -> Int { text.count("\{") - text.count("}") }

fn Lyrics.follow(edit self, words: Matching) {
  gone = Set.of(words.removed.values())
  @waiting.retain(it => not gone.has(it.context))
  for correction in replace(edit @corrections, []) {
    if words.kept.get(correction.spot) is some(spot) {
      @corrections.push(Correction { ..correction, spot })
    } else if words.removed.get(correction.spot) is some(context) {
      @waiting.push(Waiting {
        context,
        letter: correction.letter,
        is_stressed: correction.is_stressed,
        holder: Holder { spot: correction.spot },
      })
    }
  }

  // A word that has been corrected since keeps its newer correction.
  corrected = Set.of(@corrections.map(it => it.spot))
  for it in replace(edit @waiting, []) {
    match words.trace(it.context, it.holder) {
      :back(spot) => if not corrected.has(spot) {
        @corrections.push(Correction { spot, letter: it.letter, is_stressed: it.is_stressed })
      }
      :away(holder) => @waiting.push(Waiting { ..it, holder })
    }
  }

  @waiting.remove_range(0, max(@waiting.size - max_waiting, 0))
}

fn keys_of(text: Str) -> List<List<Text>> { verses.lines(text).map(line => line.keys()) }

fn common_start(a: Str, b: Str) -> Str {
  var size = 0
  while size < min(a.size, b.size) and a[size] == b[size] { size += 1 }
  a.first_bytes(size)
}
