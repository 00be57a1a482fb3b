// A psalm's words, with the corrections that have been made to them. Nothing here knows of a tune,
// and only this file can change a correction.
import json { Json }
import ./edits { Edit, Extent }
import ./lyrics/matching { Matching }
import ./lyrics/passages { Context, Passage }
import ./lyrics/renumbering { Moved }
import ./reading/extents
import ./reading/typed_words { Word }
import ./reading/verses
import ./syllables { Divisions, Spot, Syllable }

part lyrics/upgrades

// A correction belongs to a letter, so it outlasts a change in how its word is divided.
data Correction is Json {
  spot: Spot,
  letter: Int,
  is_stressed: Bool,

  // The neighbors that its word had before each deletion, since anything was last typed.
  former: List<Context> = [],

  // What it has just come back to. A word in a half-typed line may only seem to have those
  // neighbors, so it can still move on while she goes on typing.
  sought: List<Context> = [],
}

// A correction whose word isn't sung, which waits in case it comes back.
data Waiting is Json {
  letter: Int,
  is_stressed: Bool,

  // Where its letters are, if they're only in a direction or run into another word.
  hidden_at: Extent? = none,

  // Otherwise it's known by any of these, the best first, but isn't one of the twins that it left.
  contexts: List<Context>,
  twins: List<Extent> = [],

  // Whether it was deleted, and nothing has been typed since.
  is_fresh: Bool = false,
  sought: List<Context> = [],
}

// Edits that each begin where the last one ended.
data Run is Json { at: Int, is_deleting: Bool }

const max_waiting = 500

pub type Lyrics {
  pub readonly text: Text = "",
  pub readonly divisions: Divisions = Map(),
  corrections: List<Correction> = [],
  waiting: List<Waiting> = [],
  run: Run? = none,
}

pub fn Lyrics.new(text: Str) -> Lyrics { Lyrics { text } }

fn Correction.is_on(self, syllable: Syllable) -> Bool {
  @spot == syllable.spot and syllable.from <= @letter < syllable.to
}

pub fn Lyrics.is_corrected(self, syllable: Syllable) -> Bool {
  @corrections.any(it => it.is_on(syllable))
}

pub fn Lyrics.is_stressed(self, syllable: Syllable) -> Bool {
  if not @is_corrected(syllable) { return syllable.seems_stressed }
  @corrections.any(it => it.is_on(syllable) and it.is_stressed)
}

// Going back to the estimate takes the correction away.
pub fn Lyrics.flip_stress(edit self, syllable: Syllable) {
  claim @is_stressed(syllable) != (old self).is_stressed(syllable)
  claim every other: Syllable {
    if are_apart(syllable, other) { @is_stressed(other) == (old self).is_stressed(other) }
  }

  claim @text == old @text and identical(@divisions, old @divisions)

  is_stressed = not @is_stressed(syllable)
  @run = none
  @corrections.retain(it => not it.is_on(syllable))
  if is_stressed != syllable.seems_stressed {
    @corrections.push(Correction { spot: syllable.spot, letter: syllable.vowel, is_stressed })
  }
}

spec fn are_apart(a: Syllable, b: Syllable) -> Bool {
  a.spot != b.spot or a.to <= b.from or b.to <= a.from
}

// So the claim on `flip_stress` is about every other syllable of the line. Those of other lines are
// apart by their spots.
pub proof fn syllables_are_apart(found: [Syllable], words: [Word], earlier: Size, later: Size) {
  require syllables.spell(found, words) and earlier < later < found.size
  claim are_apart(found[earlier], found[later])
  claim (found[earlier].spot.word, found[earlier].to) <= (found[later].spot.word, found[later].from)

  if earlier < later - 1 { syllables_are_apart(found, words, earlier, later - 1) }
}

pub fn Lyrics.forget_corrections(edit self) {
  claim every syllable: Syllable { @is_stressed(syllable) == syllable.seems_stressed }
  claim @text == old @text and identical(@divisions, old @divisions)

  @corrections.clear()
  @waiting.clear()
}

// Divides a word wherever it appears, or with none goes back to the estimate.
pub fn Lyrics.divide(edit self, key: Str, starts: List<Int>?) {
  claim @text == old @text and @corrections == old @corrections
  claim @divisions.get(key) == starts
  claim every other, kept in old @divisions { other == key or @divisions.get(other) == kept }

  if starts is some(chosen) { @divisions[key] = chosen } else { _ = @divisions.swap_remove(key) }
}

// Replaces the text, and has each correction follow its word. `typed` is the part of it that was
// just typed or pasted.
pub fn Lyrics.retype(edit self, text: Str, typed: Extent? = none) {
  claim @text == text and identical(@divisions, old @divisions)

  // An edit that leaves the sung words alone, as a whole direction does, moves no correction.
  claim if keys_of(text) == keys_of(old @text) { @corrections == old @corrections }

  was = replace(edit @text, text)
  (earlier, later, change) = (Passage(was), Passage(text), edits.between(was, text, typed))
  for edit it in @waiting {
    if it.hidden_at is some(letters) { it.hidden_at = change.moved(letters) }
    it.twins = it.twins.filter_map(letters => change.moved(letters))
  }

  goes_on = @run?.at == change.from or @run?.at == change.to
  is_by_key = was.bytes[change.from..change.to].words().list().size <= 1
  kind = kind_of(change, goes_on and is_by_key and @run?.is_deleting == true)
  at = change.end()
  if earlier.keys == later.keys {
    @run = if goes_on { Run { at, is_deleting: kind is :more_deleting } } else { none }
  } else {
    if not goes_on { @stop_seeking() }
    @follow(matching.between(earlier, later, change), kind)
    @run = Run { at, is_deleting: kind is not :typing }
  }
}

spec fn keys_of(text: Str) -> [List<Text>] { verses.lines(text).map(line => line.keys()) }

// Keys that delete a word's neighbors leave it beside scraps of words, and then beside others. So
// the neighbors are noted only as a deletion starts.
type Kind = typing | deleting | more_deleting

fn kind_of(change: Edit, is_after_deleting: Bool) -> Kind {
  if change.added > 0 { return :typing }
  if is_after_deleting { :more_deleting } else { :deleting }
}

fn Lyrics.stop_seeking(edit self) {
  for edit it in @corrections { it.sought.clear() }
  for edit it in @waiting { it.sought.clear() }
}

fn Lyrics.follow(edit self, words: Matching, kind: Kind) {
  @give_way_to_twins(words, kind)
  leaving = @follow_kept(words, kind)

  // A word that has been corrected since keeps its newer correction.
  corrected = Set.of(@corrections.filter(it => it.sought.is_empty()).map(it => it.spot))
  for it in replace(edit @waiting, []) {
    match it.found_in(words) {
      some(spot) => if not corrected.has(spot) { @corrections.push(it.back_at(spot, kind)) }
      none => @waiting.push(it)
    }
  }

  for edit it in @corrections {
    if words.finder.better_than(it.spot, it.sought) is some(spot) and not corrected.has(spot) {
      it.spot = spot
    }
  }

  @waiting.append(leaving)
  @waiting.remove_range(0, max(@waiting.size - max_waiting, 0))
}

// Moves the corrections whose words are still sung, and returns the others.
fn Lyrics.follow_kept(edit self, words: Matching, kind: Kind) -> List<Waiting> {
  var leaving = List<Waiting>()
  for it in replace(edit @corrections, []) {
    stood = words.stood.get(it.spot) else continue
    var former = it.former
    if kind is not :more_deleting and former.last() != stood { former.push(stood) }
    fate = words.fates[it.spot]
    if fate is :kept(spot) {
      if kind is :typing { former.clear() }
      @corrections.push(Correction { ..it, spot, former })
    } else {
      contexts = with_last(former, words.left[it.spot], kind)
      leaving.push(Waiting {
        twins: words.finder.twins(contexts),
        contexts,
        letter: it.letter,
        is_stressed: it.is_stressed,
        hidden_at: if fate is :hidden(letters) { letters } else { none },
        is_fresh: kind is not :typing,
        sought: it.sought,
      })
    }
  }

  leaving
}

// If a deleted word's twin is cut later, it's the twin that's expected back. If keys go on to
// delete the twin too, they're told apart by their places in the whole psalm.
fn Lyrics.give_way_to_twins(edit self, words: Matching, kind: Kind) {
  gone = words.deleted()
  for edit it in @waiting {
    it.is_fresh = it.is_fresh and kind is not :typing
    if it.hidden_at is not none or not it.contexts.any(own => gone.has(own.uncounted())) {
      continue
    }

    if it.is_fresh and gone.size == 1 {
      it.contexts.retain(own => own.is_in_whole)
    } else {
      it.contexts.clear()
    }
  }

  @waiting.retain(it => not it.contexts.is_empty())
}

// Adds the neighbors that a word had as it went. What goes at a stroke may be pasted anywhere, so
// its place in that edit comes before its place in the psalm. If keys had left it no neighbors, it
// isn't to be taken for any word that starts a line.
fn with_last(take former: List<Context>, last: Context, kind: Kind) -> List<Context> {
  if kind is not :more_deleting {
    former.insert(former.size - 1, last)
  } else if not last.is_alone() {
    former.push(last)
  }

  former
}

fn Waiting.found_in(self, words: Matching) -> Spot? {
  if @hidden_at is some(letters) {
    return words.finder.word_at(letters) else words.finder.arrival(@sought)
  }

  // Deleting may leave a twin between the same neighbors, but can't bring the word itself back.
  if @is_fresh { none } else { words.finder.arrival(@sought + @contexts, others: @twins) }
}

fn Waiting.back_at(self, spot: Spot, kind: Kind) -> Correction {
  Correction {
    spot,
    letter: @letter,
    is_stressed: @is_stressed,
    former: if kind is :typing { [] } else { @contexts },
    sought: if @hidden_at is none and @sought.is_empty() { @contexts } else { @sought },
  }
}
