// Looks up the words of a text that has just been edited, for the corrections that have lost
// theirs.
import ../edits { Extent }
import ../syllables { Spot }
import ./passages { Context, Occurrence, counted }

pub type Finder {
  contexts: Map<Spot, Context>,
  by_letters: Map<Extent, Spot>,
  by_context: Map<Context, List<Extent>> = Map(),
  before_cursor: Map<Context, Spot> = Map(),
  arrived: Map<Context, Spot> = Map(),
}

// Takes all the text's words, and the byte at which the edit ended.
pub fn Finder.new(words: [Occurrence], cursor: Int) -> Finder {
  var finder = Finder {
    contexts: counted(words, :in_whole),
    by_letters: Map.of(words, it => (it.letters, it.spot)),
  }

  for word in words {
    finder.by_context.get_or_insert(word.context, []).push(word.letters)
    if word.letters.from < cursor { finder.before_cursor[finder.contexts[word.spot]] = word.spot }
  }

  finder
}

// An arrival is found whether its repeats were counted in the edit or in the whole psalm.
pub fn Finder.add_arrivals(edit self, words: [Occurrence]) {
  for spot, context in counted(words, :in_edit) {
    @arrived[context] = spot
    @arrived[@contexts[spot]] = spot
  }
}

// The word that has just these letters.
pub fn Finder.word_at(self, letters: Extent) -> Spot? { @by_letters.get(letters) }

// The word that has arrived in the first of these contexts to have one, leaving out some others.
pub fn Finder.arrival(self, contexts: [Context], others: [Extent] = []) -> Spot? {
  contexts
    .filter_map(it => @arrived.get(it))
    .first_where(spot => not others.any(it => @word_at(it) == spot))
}

// Where the text has words in these contexts.
pub fn Finder.twins(self, contexts: [Context]) -> List<Extent> {
  Set.of(contexts.flat_map(it => @by_context.get(it.uncounted()) else [])).keys()
}

// A word that has been typed in one of these contexts, if that comes before this word's own.
pub fn Finder.better_than(self, spot: Spot, contexts: [Context]) -> Spot? {
  own = contexts.find_where(it => it.uncounted() == @contexts[spot].uncounted()) else contexts.size
  contexts[..own].filter_map(it => @arrived.get(it) else @before_cursor.get(it)).first()
}
