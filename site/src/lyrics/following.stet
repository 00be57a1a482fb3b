// How a correction follows its word as the text is edited. It's always in one of four states:
//
// - Settled, on a word that's sung. A click makes it so.
// - Hidden, while its word's letters are in a direction or run into another word. It goes back to
//   what it was when they're a word again, and is deleted if an edit is made among them.
// - Deleted, until its word turns up with neighbors that it had. It's then seeking. It's forgotten
//   if a twin of its word is cut, or if too many others are waiting.
// - Seeking, on a word that's sung. A word in a half-typed line may only seem to have those
//   neighbors, so it moves on to any that fits better. It settles when the run of edits ends.
//
// Those on sung words are Corrections, and the others are Waiting.
part of lyrics

const max_waiting = 500

// Edits that each begin where the last one ended, as keys do. A click ends the run.
data Run is Json { at: Int, is_deleting: Bool }

// Keys that delete a word's neighbors leave it beside scraps of words, and then beside others. So
// the neighbors are noted as a deletion starts, and not while there's `more_deleting`.
type EditKind = typing | deleting | more_deleting

fn kind_of(change: Edit, earlier: Str, run: Run?) -> EditKind {
  if change.added > 0 { return :typing }
  is_by_key = earlier.bytes[change.from..change.to].words().list().size <= 1
  if is_by_key and run?.is_deleting == true { :more_deleting } else { :deleting }
}

fn Lyrics.follow_edit(edit self, earlier: Passage, later: Passage, change: Edit) {
  run = if @run?.at == change.from or @run?.at == change.to { copy @run } else { none }
  kind = kind_of(change, earlier.text, run)

  // Any edit moves the letters after it, and every later step looks in the new text.
  for edit it in @waiting { it.shift(change) }

  // An edit that leaves the sung words alone can go on with a run or a deletion, but starts none.
  if earlier.keys == later.keys {
    @run = run.map(_ => Run { at: change.end(), is_deleting: kind is :more_deleting })
    return
  }

  @run = Run { at: change.end(), is_deleting: kind is not :typing }
  words = matching.between(earlier, later, change)

  // What's out of date goes first, so that nothing is found by it.
  if run is none { @stop_seeking() }
  if kind is :typing { @end_freshness() }
  @give_way_to_twins(words.deleted())

  // The corrections that stay move next, since a word that has one takes no other.
  leaving = @move_with_words(words, kind)
  taken = Set.of(@corrections.filter(it => it.sought.is_empty()).map(it => it.spot))
  @bring_back(words.finder, taken, kind)
  @seek(words.finder, taken)

  // Those that leave wait only from now on. Otherwise they'd give way to their own words, or come
  // straight back on words that aren't their heirs.
  @waiting.append(leaving)
  @waiting.remove_range(0, max(@waiting.size - max_waiting, 0))
}

fn Lyrics.stop_seeking(edit self) {
  for edit it in @corrections { it.sought.clear() }
  for edit it in @waiting { it.trace().sought.clear() }
}

fn Lyrics.end_freshness(edit self) {
  for edit it in @waiting { it.trace().is_fresh = false }
}

fn Lyrics.give_way_to_twins(edit self, gone: Set<Context>) {
  for edit it in @waiting {
    if edit it is :deleted(trace) { trace.give_way_to_twins(gone) }
  }

  @waiting.retain(it => not it.trace().contexts.is_empty())
}

// Moves the corrections whose words are still sung, and returns the others.
fn Lyrics.move_with_words(edit self, words: Matching, kind: EditKind) -> List<Waiting> {
  var leaving = List<Waiting>()
  for it in replace(edit @corrections, []) {
    match words.fates.get(it.spot) else continue {
      :kept(spot) => @corrections.push(it.kept_at(spot, words, kind))
      :hidden(letters) => leaving.push(:hidden(letters, it.trace(words, kind)))
      :deleted => leaving.push(:deleted(it.trace(words, kind)))
    }
  }

  leaving
}

// A word that has been corrected since keeps its newer correction, and the older one is dropped.
fn Lyrics.bring_back(edit self, finder: Finder, taken: Set<Spot>, kind: EditKind) {
  for it in replace(edit @waiting, []) {
    match it.found_by(finder) {
      some(spot) => if not taken.has(spot) { @corrections.push(it.back_at(spot, kind)) }
      none => @waiting.push(it)
    }
  }
}

fn Lyrics.seek(edit self, finder: Finder, taken: Set<Spot>) {
  for edit it in @corrections {
    if finder.better_than(it.spot, it.sought) is some(spot) and not taken.has(spot) {
      it.spot = spot
    }
  }
}

// Once she types, the word's present neighbors are the only ones that count.
fn Correction.kept_at(self, spot: Spot, words: Matching, kind: EditKind) -> Correction {
  Correction { ..self, spot, former: if kind is :typing { [] } else { @neighbors(words, kind) } }
}

// Its former neighbors, and those that it had before this edit, unless keys were eating them.
fn Correction.neighbors(self, words: Matching, kind: EditKind) -> List<Context> {
  stood = words.stood[@spot]
  if kind is :more_deleting or @former.last() == stood { @former } else { @former + [stood] }
}

// Adds the neighbors that the word had as it went. What goes at a stroke may be pasted anywhere, so
// its place in that edit comes before its place in the psalm. If keys had left it no neighbors, it
// isn't to be taken for any word that starts a line.
fn Correction.trace(self, words: Matching, kind: EditKind) -> Trace {
  var contexts = @neighbors(words, kind)
  last = words.left[@spot]
  if kind is not :more_deleting {
    contexts.insert(contexts.size - 1, last)
  } else if not last.is_alone() {
    contexts.push(last)
  }

  Trace {
    letter: @letter,
    is_stressed: @is_stressed,
    twins: words.finder.twins(contexts),
    contexts,
    is_fresh: kind is not :typing,
    sought: @sought,
  }
}
