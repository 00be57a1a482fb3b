// The corrections whose words aren't sung, and how each knows its word again. following.stet says
// when they're asked.
part of lyrics

// A hidden word's letters are still in the text, in a direction or run into another word, so it's
// known by where they are. A deleted one can only be known by its trace.
type Waiting = hidden(letters: Extent, trace: Trace) | deleted(trace: Trace)

// A correction, and what was around its word. A hidden word has one too, since its letters may yet
// be deleted.
data Trace {
  letter: Int,
  is_stressed: Bool,

  // The word is known by any of these, the best first.
  contexts: List<Context>,

  // The other words that had those neighbors as it went, which aren't to be taken for it.
  twins: List<Extent>,

  // Whether a deletion took it, and no word has been typed since.
  is_fresh: Bool,

  // What the correction was seeking, if it went again before it had settled.
  sought: List<Context>,
}

fn Waiting.new(take trace: Trace, hidden_at: Extent?) -> Waiting {
  if hidden_at is some(letters) { :hidden(letters, trace) } else { :deleted(trace) }
}

fn Waiting.trace(self) -> edit Trace {
  match edit self {
    :hidden(_, trace) | :deleted(trace) => trace
  }
}

// Keeps up with an edit. If that was among a hidden word's letters, the word is now deleted.
fn Waiting.shift(edit self, change: Edit) {
  @trace().twins = @trace().twins.filter_map(it => change.moved(it))
  if self is :hidden(letters, trace) { self = Waiting(trace, change.moved(letters)) }
}

// `gone` has the contexts of the words that an edit has deleted. If this word's twin is cut, it's
// the twin that's expected back, and this is left with no context. If keys have only gone on to
// delete the twin too, the two are told apart by their places in the whole psalm.
fn Trace.give_way_to_twins(edit self, gone: Set<Context>) {
  if gone.is_empty() or not @contexts.any(it => gone.has(it.uncounted())) { return }
  if @is_fresh and gone.size == 1 {
    @contexts.retain(it => it.is_in_whole)
  } else {
    @contexts.clear()
  }
}

fn Waiting.found_by(self, finder: Finder) -> Spot? {
  match self {
    :hidden(letters, trace) => finder.word_at(letters) else finder.arrival(trace.sought)

    // Deleting may leave a twin between the same neighbors, but can't bring the word itself back.
    :deleted(trace) if trace.is_fresh => none
    :deleted(trace) => finder.arrival(trace.sought + trace.contexts, others: trace.twins)
  }
}

// A deleted word's correction comes back seeking, and one that was already seeking goes on.
fn Waiting.back_at(self, spot: Spot, kind: EditKind) -> Correction {
  trace = @trace()
  Correction {
    spot,
    letter: trace.letter,
    is_stressed: trace.is_stressed,
    former: if kind is :typing { [] } else { trace.contexts },
    sought: if self is :deleted(_) and trace.sought.is_empty() {
      trace.contexts
    } else {
      trace.sought
    },
  }
}

// Both kinds are saved in this one form.
data SavedWaiting is Json {
  letter: Int,
  is_stressed: Bool,
  hidden_at: Extent? = none,
  contexts: List<Context>,
  twins: List<Extent> = [],
  is_fresh: Bool = false,
  sought: List<Context> = [],
}

Waiting is StandIn {
  fn stand_in(self) -> SavedWaiting {
    claim Waiting.from_stand_in(result) == self

    Trace { letter, is_stressed, contexts, twins, is_fresh, sought } = @trace()
    hidden_at = if self is :hidden(letters, _) { some(letters) } else { none }
    SavedWaiting { letter, is_stressed, hidden_at, contexts, twins, is_fresh, sought }
  }

  fn from_stand_in(take saved: SavedWaiting) -> Waiting? {
    SavedWaiting { letter, is_stressed, hidden_at, contexts, twins, is_fresh, sought } = take saved
    Waiting(Trace { letter, is_stressed, contexts, twins, is_fresh, sought }, hidden_at)
  }
}
