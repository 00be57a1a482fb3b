// Works out what became of each word when a text was edited.
import ../edits { Edit, Extent }
import ../syllables { Spot }
import ./finder { Finder }
import ./heirs
import ./passages { Context, Occurrence, Passage, counted }

// A hidden word isn't sung, but its letters are still there, in a direction or another word.
pub type Fate = kept(Spot) | hidden(letters: Extent) | deleted

// The maps are by each word's spot in the earlier text, and the finder has the later one's words.
pub data Matching {
  fates: Map<Spot, Fate>,

  // The context in which each word stood, counted in the whole psalm.
  stood: Map<Spot, Context>,

  // The same for each that isn't kept, counted among those alone.
  left: Map<Spot, Context>,
  finder: Finder,
}

pub fn between(earlier: Passage, later: Passage, change: Edit) -> Matching {
  (before, after) = (earlier.words(), later.words())
  var finder = Finder(after, change.end())
  fates = fates_of(before, after, finder, change)
  was = kept_contexts(before, fates)
  finder.add_arrivals(arrivals(after, was, change.changed_bytes(earlier.text, later.text)))
  Matching {
    stood: counted(before, :in_whole),
    left: counted(before.filter(it => fates[it.spot] is not :kept(_)), :in_edit),
    fates,
    finder,
  }
}

// A word that the edit didn't touch is followed by its letters, whatever is now beside it. One that
// it touched is kept only if one of the words that it made is the heir.
fn fates_of(
  before: [Occurrence],
  after: [Occurrence],
  finder: Finder,
  change: Edit,
) -> Map<Spot, Fate> {
  touched = before.filter(it => change.moved(it.letters) is none)
  heir_of = heirs.among(touched, after.filter(it => change.has_made(it.letters)))
  var fates = Map<Spot, Fate>()
  for word in before {
    fates[word.spot] = match change.moved(word.letters) {
      some(letters) => if finder.word_at(letters) is some(spot) {
        :kept(spot)
      } else {
        :hidden(letters)
      }
      none => if heir_of.get(word.spot) is some(spot) { :kept(spot) } else { :deleted }
    }
  }

  fates
}

// The context that each kept word had, by its later spot.
fn kept_contexts(before: [Occurrence], fates: Map<Spot, Fate>) -> Map<Spot, Context> {
  var found = Map<Spot, Context>()
  for word in before {
    if fates[word.spot] is :kept(spot) { found[spot] = word.context }
  }

  found
}

// The words that could be a deleted one, come back. Each is new, or has a new neighbor, as in a
// line that's being retyped. But a brace only hides a word's neighbors or shows them, which doesn't
// make it another word.
fn arrivals(after: [Occurrence], was: Map<Spot, Context>, changed: [u8]) -> List<Occurrence> {
  if changed is ['{' | '}'] {
    after.filter(it => not was.has(it.spot))
  } else {
    after.filter(it => was.get(it.spot) != it.context)
  }
}

// The contexts that the deleted words had, uncounted.
pub fn Matching.deleted(self) -> Set<Context> {
  var found = Set<Context>()
  for spot, context in @left {
    if @fates[spot] is :deleted { found.add(context.uncounted()) }
  }

  found
}
