// Works out what became of each word when a text was edited.
import diff { ItemChange }
import json { Json }
import ./syllables { Spot }

// A word and its neighbors in its line, by which it's known if it's typed or pasted back.
// `repeat` tells apart those that are otherwise alike, as in a refrain.
pub data Context is Json { before: Text, word: Text, after: Text, repeat: Int = 0 }

// A word has `arrived` if it's new, or has a new neighbor, as when a line is typed out again.
// `front` and `back` say what took the place of the word at each end of the edit.
pub type Matching {
  pub readonly kept: Map<Spot, Spot> = Map(),
  pub readonly removed: Map<Spot, Context> = Map(),
  pub readonly arrived: Map<Context, Spot> = Map(),
  front: Replaced? = none,
  back: Replaced? = none,
}

data Placed { spot: Spot, context: Context }
data Replaced { spot: Spot, by: Placed }

// Takes each text as lines of words, and likewise the part before the first character that differs.
// Whole lines are matched first, so that typing in one line can't disturb another that has some of
// the same words.
pub fn between(earlier: [List<Text>], later: [List<Text>], before_edit: [List<Text>]) -> Matching {
  var matching = Matching {}, gone = List<Placed>(), come = List<Placed>()
  for change in changes(earlier, later, before_edit.size) {
    match change {
      :same(from, to) => for word in 0..earlier[from].size {
        matching.kept[Spot { line: from, word }] = Spot { line: to, word }
      }
      :removed(line) => gone.append(placed(earlier[line], line))
      :added(line) => come.append(placed(later[line], line))
    }
  }

  words_before = gone.count(it => it.spot.word < (before_edit.get(it.spot.line)?.size else 0))
  matching.match_words(gone, come, words_before)
  matching
}

// The word that holds another's letters, as "goodshepherd" does until the space is typed.
// `is_front` tells which is which if it's parted into two words that are alike.
pub data Holder is Json { spot: Spot, is_front: Bool = false }

pub type Trace = back(Spot) | away(Holder?)

// Follows a missing word's letters for as long as they stay together, and otherwise looks for it
// between its old neighbors.
pub fn Matching.trace(self, missing: Context, holder: Holder?) -> Trace {
  if holder is some(held) and @follow(missing.word, held) is some(trace) { return trace }
  if @arrived.get(missing) is some(spot) { :back(spot) } else { :away(none) }
}

fn Matching.follow(self, word: Str, holder: Holder) -> Trace? {
  if @kept.get(holder.spot) is some(spot) { return :away(Holder { ..holder, spot }) }
  ends = if holder.is_front { [@front, @back] } else { [@back, @front] }
  heirs = ends.filter_map(end => end).filter(it => it.spot == holder.spot).map(it => it.by)
  if heirs.first_where(it => it.context.word == word) is some(heir) { return :back(heir.spot) }
  heir = try heirs.first_where(it => it.context.word.contains(word))
  :away(Holder { spot: heir.spot, is_front: holder.is_front or @back?.spot != holder.spot })
}

// An edit is made in one place, so whatever is the same at either end hasn't moved. Left to itself,
// a diff may pair one line of a refrain with another. If an item could belong to either end, as
// when it's typed beside its twin, only the first `before_edit` go with the head.
fn changes<T: Key>(earlier: [T], later: [T], before_edit: Size) -> List<ItemChange> {
  shorter = min(earlier.size, later.size)
  var head = 0, tail = 0
  while head < shorter and earlier[head] == later[head] { head += 1 }
  while min(head, before_edit) + tail < shorter
      and earlier[earlier.size - 1 - tail] == later[later.size - 1 - tail] {
    tail += 1
  }

  head = min(head, shorter - tail)
  (earlier_end, later_end) = (earlier.size - tail, later.size - tail)

  var found = List.filled_by(head, at => ItemChange.same(at, at))
  for change in diff.items(earlier[head..earlier_end], later[head..later_end]) {
    found.push(match change {
      :same(from, to) => :same(head + from, head + to)
      :removed(from) => :removed(head + from)
      :added(to) => :added(head + to)
    })
  }

  found + List.filled_by(tail, at => ItemChange.same(earlier_end + at, later_end + at))
}

fn placed(words: [Text], line: Int) -> List<Placed> {
  List.filled_by(words.size, at => Placed {
    spot: Spot { line, word: at },
    context: Context {
      before: words.get(at - 1) else "",
      word: words[at],
      after: words.get(at + 1) else "",
    },
  })
}

fn Matching.match_words(edit self, gone: [Placed], come: [Placed], before_edit: Size) {
  var removed = List<Placed>(), added = List<Placed>()
  (earlier, later) = (gone.map(it => it.context.word), come.map(it => it.context.word))
  for change in changes(earlier, later, before_edit) {
    match change {
      :same(from, to) if shares_neighbor(gone[from].context, come[to].context) =>
        @kept[gone[from].spot] = come[to].spot
      :same(from, to) => {
        removed.push(gone[from])
        added.push(come[to])
      }
      :removed(from) => removed.push(gone[from])
      :added(to) => added.push(come[to])
    }
  }

  @front = replaced(removed.first(), added.first())
  @back = replaced(removed.last(), added.last())
  lost = @match_moved(removed, added)
  @removed = Map.of(numbered(lost), it => (it.spot, it.context))

  undisturbed = Set.of(gone.filter_map(it => @kept.get(it.spot).map(spot => Placed { ..it, spot })))
  @arrived =
    Map.of(numbered(come.filter(it => not undisturbed.has(it))), it => (it.context, it.spot))
}

fn replaced(removed: read Placed?, added: read Placed?) -> Replaced? {
  (word, by) = (try removed, try added)
  if shares_neighbor(word.context, by.context) { Replaced { spot: word.spot, by } } else { none }
}

// A diff misses a word that has moved past others, but it's still known by a word beside it.
// Returns those that weren't found.
fn Matching.match_moved(edit self, removed: [Placed], take added: List<Placed>) -> List<Placed> {
  var lost = List<Placed>()
  for word in removed {
    if added.find_where(it => is_in_same_phrase(word.context, it.context)) is some(at) {
      @kept[word.spot] = added.remove(at).spot
    } else {
      lost.push(word)
    }
  }

  lost
}

fn is_in_same_phrase(a: Context, b: Context) -> Bool {
  a.word == b.word
    and ((a.before == b.before and a.before != "") or (a.after == b.after and a.after != ""))
}

// Without this, a "the" in a newly pasted psalm would pass for a "the" of the old one.
fn shares_neighbor(a: Context, b: Context) -> Bool { a.before == b.before or a.after == b.after }

fn numbered(take words: List<Placed>) -> List<Placed> {
  var seen = Map<Context, Int>()
  for edit word in words {
    edit count = seen.get_or_insert(word.context, 0)
    word.context.repeat = count
    count += 1
  }

  words
}
