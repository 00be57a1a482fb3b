// A psalm's words, with the corrections that have been made to them. A click makes a correction,
// and it follows its word when the text is edited. Nothing here knows of a tune, and only this
// module can change a correction.
import json { Json }
import ./edits { Edit, Extent }
import ./lyrics/finder { Finder }
import ./lyrics/matching { Matching }
import ./lyrics/passages { Context, Passage }
import ./lyrics/renumbering { Moved }
import ./reading/extents
import ./reading/typed_words { Word }
import ./reading/verses
import ./syllables { Divisions, Spot, Syllable }

part lyrics/following, lyrics/waiting, lyrics/upgrades

pub type Lyrics {
  pub readonly text: Text = "",
  pub readonly divisions: Divisions = Map(),
  corrections: List<Correction> = [],

  // These two are only for following an edit.
  waiting: List<Waiting> = [],
  run: Run? = none,
}

pub fn Lyrics.new(text: Str) -> Lyrics { Lyrics { text } }

// A correction belongs to a letter, so it outlasts a change in how its word is divided.
data Correction is Json {
  spot: Spot,
  letter: Int,
  is_stressed: Bool,

  // The neighbors that its word had before each deletion, since anything was last typed.
  former: List<Context> = [],

  // The neighbors that it's seeking, the best first. A settled correction has none.
  sought: List<Context> = [],
}

fn Correction.is_on(self, syllable: Syllable) -> Bool {
  @spot == syllable.spot and syllable.from <= @letter < syllable.to
}

pub fn Lyrics.is_corrected(self, syllable: Syllable) -> Bool {
  @corrections.any(it => it.is_on(syllable))
}

pub fn Lyrics.is_stressed(self, syllable: Syllable) -> Bool {
  if not @is_corrected(syllable) { return syllable.seems_stressed }
  @corrections.any(it => it.is_on(syllable) and it.is_stressed)
}

// Going back to the estimate takes the correction away.
pub fn Lyrics.flip_stress(edit self, syllable: Syllable) {
  claim @is_stressed(syllable) != (old self).is_stressed(syllable)
  claim every other: Syllable {
    if are_apart(syllable, other) { @is_stressed(other) == (old self).is_stressed(other) }
  }

  claim @text == old @text and identical(@divisions, old @divisions)

  is_stressed = not @is_stressed(syllable)
  @run = none
  @corrections.retain(it => not it.is_on(syllable))
  if is_stressed != syllable.seems_stressed {
    @corrections.push(Correction { spot: syllable.spot, letter: syllable.vowel, is_stressed })
  }
}

spec fn are_apart(a: Syllable, b: Syllable) -> Bool {
  a.spot != b.spot or a.to <= b.from or b.to <= a.from
}

// So the claim on `flip_stress` is about every other syllable of the line. Those of other lines are
// apart by their spots.
pub proof fn syllables_are_apart(found: [Syllable], words: [Word], earlier: Size, later: Size) {
  require syllables.spell(found, words) and earlier < later < found.size
  claim are_apart(found[earlier], found[later])
  claim (found[earlier].spot.word, found[earlier].to) <= (found[later].spot.word, found[later].from)

  if earlier < later - 1 { syllables_are_apart(found, words, earlier, later - 1) }
}

pub fn Lyrics.forget_corrections(edit self) {
  claim every syllable: Syllable { @is_stressed(syllable) == syllable.seems_stressed }
  claim @text == old @text and identical(@divisions, old @divisions)

  @corrections.clear()
  @waiting.clear()
}

// Divides a word wherever it appears, or with none goes back to the estimate.
pub fn Lyrics.divide(edit self, key: Str, starts: List<Int>?) {
  claim @text == old @text and @corrections == old @corrections
  claim @divisions.get(key) == starts
  claim every other, kept in old @divisions { other == key or @divisions.get(other) == kept }

  if starts is some(chosen) { @divisions[key] = chosen } else { _ = @divisions.swap_remove(key) }
}

// Replaces the text, and has each correction follow its word. `typed` is the part of it that was
// just typed or pasted.
pub fn Lyrics.retype(edit self, text: Str, typed: Extent? = none) {
  claim @text == text and identical(@divisions, old @divisions)

  // An edit that leaves the sung words alone, as a whole direction does, moves no correction.
  claim if keys_of(text) == keys_of(old @text) { @corrections == old @corrections }

  was = replace(edit @text, text)
  @follow_edit(Passage(was), Passage(text), edits.between(was, text, typed))
}

spec fn keys_of(text: Str) -> [List<Text>] { verses.lines(text).map(line => line.keys()) }
