// A psalm's words, with the corrections that have been made to them. Nothing here knows of a tune,
// and only this file can change a correction.
import json { Json }
import ./edits { Extent }
import ./matching { Context, Matching, Passage }
import ./renumbering { Moved }
import ./syllables { Divisions, Spot, Syllable }
import ./verses { Line, Word }

// A correction belongs to a letter, so it outlasts a change in how its word is divided. `former`
// has the neighbors that its word had before each deletion, since anything was last typed.
data Correction is Json { spot: Spot, letter: Int, is_stressed: Bool, former: List<Context> = [] }

// A correction whose word isn't sung, which waits in case it comes back. `hidden_at` is where its
// letters are, if they're only in a direction or run into another word. Otherwise it's known by any
// of its `contexts`, the best first. It `is_fresh` if it was deleted, and nothing has been typed
// since.
data Waiting is Json {
  contexts: List<Context>,
  letter: Int,
  is_stressed: Bool,
  hidden_at: Extent? = none,
  is_fresh: Bool = false,
}

const max_waiting = 500

pub type Lyrics {
  pub readonly text: Text = "",
  pub readonly divisions: Divisions = Map(),
  corrections: List<Correction> = [],
  waiting: List<Waiting> = [],

  // Where the last edit deleted words, if it did. More keys there go on with the same deletion.
  deleting_at: Int? = none,
}

pub Lyrics is Json {
  version = 4

  fn upgrade(take old: LyricsV3) -> Lyrics {
    // Otherwise one old psalm could keep them all from opening.
    claim never panics
    claim terminates

    claim result.text == old.text and identical(result.divisions, old.divisions)

    moved = renumbering.from_version_3(old.text)
    Lyrics {
      text: old.text,
      divisions: old.divisions,
      corrections: moved_corrections(old.corrections, moved),
      waiting: with_extents(moved_waiting(old.waiting, moved), old.text),
    }
  }
}

// Lyrics as they were saved while a number's letter was sung, and a colon straight after a
// direction parted its line.
data LyricsV3 {
  text: Text = "",
  divisions: Divisions = Map(),
  corrections: List<Correction> = [],
  waiting: List<OldWaiting> = [],
}

pub LyricsV3 is Json {
  version = 3
  removed = ["checkpoint"]

  fn upgrade(take old: LyricsV2) -> LyricsV3 {
    claim never panics
    claim terminates

    claim result.text == old.text and identical(result.divisions, old.divisions)

    moved = renumbering.across_colons(old.text)
    LyricsV3 {
      text: old.text,
      divisions: old.divisions,
      corrections: moved_corrections(old.corrections, moved),
      waiting: moved_waiting(old.waiting, moved),
    }
  }
}

// Lyrics as they were saved while every colon was punctuation.
data LyricsV2 {
  text: Text = "",
  divisions: Divisions = Map(),
  corrections: List<Correction> = [],
  waiting: List<OldWaiting> = [],
}

pub LyricsV2 is Json {
  version = 2
  removed = ["checkpoint"]

  fn upgrade(take old: LyricsV1) -> LyricsV2 {
    claim never panics
    claim terminates

    claim result.text == old.text and identical(result.divisions, old.divisions)

    moved = renumbering.by_old_spot(old.text)
    LyricsV2 {
      text: old.text,
      divisions: old.divisions,
      corrections: moved_corrections(old.corrections, moved),
      waiting: moved_waiting(old.waiting, moved),
    }
  }
}

// Lyrics as they were saved while cues and directions were sung.
data LyricsV1 {
  text: Text = "",
  divisions: Divisions = Map(),
  corrections: List<Correction> = [],
  waiting: List<OldWaiting> = [],
}

pub LyricsV1 is Json

// Up to version 3, a hidden word was known by the word that held its letters, at one end.
data OldWaiting is Json { context: Context, letter: Int, is_stressed: Bool, holder: Holder? = none }
data Holder is Json { spot: Spot, is_front: Bool = false }

fn moved_corrections(corrections: [Correction], moved: Map<Spot, Moved>) -> List<Correction> {
  corrections.filter_map(it => {
    to = try moved.get(it.spot)
    if it.letter < to.dropped { return none }
    Correction { ..it, spot: to.spot, letter: it.letter - to.dropped }
  })
}

fn moved_waiting(waiting: [OldWaiting], moved: Map<Spot, Moved>) -> List<OldWaiting> {
  waiting.map(it => OldWaiting { ..it, holder: renumbered(it.holder, moved) })
}

fn renumbered(holder: Holder?, moved: Map<Spot, Moved>) -> Holder? {
  held = try holder
  Holder { ..held, spot: (try moved.get(held.spot)).spot }
}

fn with_extents(waiting: [OldWaiting], text: Str) -> List<Waiting> {
  extents = verses.read(text).extents(text)
  waiting.map(it => Waiting {
    contexts: [it.context],
    letter: it.letter,
    is_stressed: it.is_stressed,
    hidden_at: it.extent(text, extents),
  })
}

fn OldWaiting.extent(self, text: Str, extents: [List<Extent>]) -> Extent? {
  held = try @holder
  whole = try extents.get(held.spot.line)?.get(held.spot.word)
  if not 0 <= whole.from <= whole.to <= text.size { return none }
  letters = text.bytes[whole.from..whole.to].lower_ascii()
  (before, after) = if held.is_front {
    letters.cut_bytes(@context.word)
  } else {
    letters.cut_last_bytes(@context.word)
  }

  Extent { from: whole.from + before.size, to: whole.to - (try after).size }
}

pub fn Lyrics.new(text: Str) -> Lyrics { Lyrics { text } }

fn Correction.is_on(self, syllable: Syllable) -> Bool {
  @spot == syllable.spot and syllable.from <= @letter < syllable.to
}

pub fn Lyrics.is_corrected(self, syllable: Syllable) -> Bool {
  @corrections.any(it => it.is_on(syllable))
}

pub fn Lyrics.is_stressed(self, syllable: Syllable) -> Bool {
  if not @is_corrected(syllable) { return syllable.seems_stressed }
  @corrections.any(it => it.is_on(syllable) and it.is_stressed)
}

// Going back to the estimate takes the correction away.
pub fn Lyrics.flip_stress(edit self, syllable: Syllable) {
  claim @is_stressed(syllable) != (old self).is_stressed(syllable)
  claim every other: Syllable {
    if are_apart(syllable, other) { @is_stressed(other) == (old self).is_stressed(other) }
  }

  claim @text == old @text and identical(@divisions, old @divisions)

  is_stressed = not @is_stressed(syllable)
  @deleting_at = none
  @corrections.retain(it => not it.is_on(syllable))
  if is_stressed != syllable.seems_stressed {
    @corrections.push(Correction { spot: syllable.spot, letter: syllable.vowel, is_stressed })
  }
}

spec fn are_apart(a: Syllable, b: Syllable) -> Bool {
  a.spot != b.spot or a.to <= b.from or b.to <= a.from
}

// So the claim on `flip_stress` is about every other syllable of the line. Those of other lines are
// apart by their spots.
pub proof fn syllables_are_apart(found: [Syllable], words: [Word], earlier: Size, later: Size) {
  require syllables.spell(found, words) and earlier < later < found.size
  claim are_apart(found[earlier], found[later])
  claim (found[earlier].spot.word, found[earlier].to) <= (found[later].spot.word, found[later].from)

  if earlier < later - 1 { syllables_are_apart(found, words, earlier, later - 1) }
}

pub fn Lyrics.forget_corrections(edit self) {
  claim every syllable: Syllable { @is_stressed(syllable) == syllable.seems_stressed }
  claim @text == old @text and identical(@divisions, old @divisions)

  @corrections.clear()
  @waiting.clear()
}

// Divides a word wherever it appears, or with none goes back to the estimate.
pub fn Lyrics.divide(edit self, key: Str, starts: List<Int>?) {
  claim @text == old @text and @corrections == old @corrections
  claim @divisions.get(key) == starts
  claim every other, kept in old @divisions { other == key or @divisions.get(other) == kept }

  if starts is some(chosen) { @divisions[key] = chosen } else { _ = @divisions.swap_remove(key) }
}

// Replaces the text, and has each correction follow its word. `typed` is the part of it that was
// just typed or pasted.
pub fn Lyrics.retype(edit self, text: Str, typed: Extent? = none) {
  claim @text == text and identical(@divisions, old @divisions)

  // An edit that leaves the sung words alone, as a whole direction does, moves no correction.
  claim if keys_of(text) == keys_of(old @text) { @corrections == old @corrections }

  was = replace(edit @text, text)
  (earlier, later, change) = (Passage(was), Passage(text), edits.between(was, text, typed))
  for edit it in @waiting {
    if it.hidden_at is some(letters) { it.hidden_at = change.moved(letters) }
  }

  goes_on = change.added == 0 and (@deleting_at == change.from or @deleting_at == change.to)
  kind: Kind = if goes_on {
    :more_deleting
  } else if change.added == 0 {
    :deleting
  } else {
    :typing
  }

  is_heard = earlier.keys != later.keys
  if is_heard { @follow(matching.between(earlier, later, change), kind) }
  @deleting_at = if goes_on or (is_heard and kind is :deleting) { change.from } else { none }
}

spec fn keys_of(text: Str) -> [List<Text>] { verses.lines(text).map(line => line.keys()) }

// Keys that delete a word's neighbors leave it beside scraps of words, and then beside others. So
// the neighbors are noted only as a deletion starts.
type Kind = typing | deleting | more_deleting

fn Lyrics.follow(edit self, words: Matching, kind: Kind) {
  @give_way_to_twins(words, kind)
  var leaving = List<Waiting>()
  for it in replace(edit @corrections, []) {
    stood = words.stood.get(it.spot) else continue
    former = if kind is :more_deleting { it.former } else { with_newest(it.former, stood) }
    if words.kept.get(it.spot) is some(spot) {
      @corrections.push(Correction {
        ..it,
        spot,
        former: if kind is :typing { [] } else { former },
      })
    } else {
      leaving.push(Waiting {
        contexts: with_last(former, words.removed[it.spot], kind),
        letter: it.letter,
        is_stressed: it.is_stressed,
        hidden_at: words.hidden.get(it.spot),
        is_fresh: kind is not :typing,
      })
    }
  }

  // A word that has been corrected since keeps its newer correction.
  corrected = Set.of(@corrections.map(it => it.spot))
  for it in replace(edit @waiting, []) {
    match it.found_in(words) {
      some(spot) => if not corrected.has(spot) {
        former = if kind is :typing { [] } else { it.contexts }
        @corrections.push(Correction {
          spot,
          letter: it.letter,
          is_stressed: it.is_stressed,
          former,
        })
      }
      none => @waiting.push(it)
    }
  }

  @waiting.append(leaving)
  @waiting.remove_range(0, max(@waiting.size - max_waiting, 0))
}

// If a deleted word's twin is deleted later, it's the twin that's expected back. If one deletion
// takes both, they're told apart by their places in the whole psalm.
fn Lyrics.give_way_to_twins(edit self, words: Matching, kind: Kind) {
  gone = Set.of(words.removed.values().map(it => it.uncounted()))
  for edit it in @waiting {
    it.is_fresh = it.is_fresh and kind is not :typing
    if it.hidden_at is not none or not it.contexts.any(own => gone.has(own.uncounted())) {
      continue
    }

    if it.is_fresh and kind is :more_deleting {
      it.contexts.retain(own => own.is_in_whole)
    } else {
      it.contexts.clear()
    }
  }

  @waiting.retain(it => not it.contexts.is_empty())
}

fn with_newest(former: [Context], newest: Context) -> List<Context> {
  [newest].list() + former.filter(it => it.uncounted() != newest.uncounted())
}

// Adds the neighbors that a word had as it went. If the keys had left it none, it isn't to be taken
// for any other that starts a line.
fn with_last(former: [Context], last: Context, kind: Kind) -> List<Context> {
  if kind is not :more_deleting { return [last].list() + former }
  if last.is_alone() { former } else { former + [last] }
}

// Deleting may leave a twin between the same neighbors, but can't bring the word itself back.
fn Waiting.found_in(self, words: Matching) -> Spot? {
  if @hidden_at is some(letters) { return words.standing.get(letters) }
  if @is_fresh { return none }
  @contexts.filter_map(it => words.arrived.get(it)).first()
}
