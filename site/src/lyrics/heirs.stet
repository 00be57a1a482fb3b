// When words are typed or pasted over, finds which of the new ones, if any, is each one's heir.
import diff { ItemChange }
import ../syllables { Spot }
import ./passages { Occurrence }

// The words that have no heir yet, and those that are nobody's.
data Unmatched { gone: List<Occurrence> = [], come: List<Occurrence> = [] }

// Whole lines are matched first, so that a change in one line can't disturb another that has some
// of the same words.
pub fn among(gone: [Occurrence], come: [Occurrence]) -> Map<Spot, Spot> {
  var heirs = Map<Spot, Spot>()
  in_changed_lines = match_lines(edit heirs, gone, come)
  out_of_order = match_words(edit heirs, in_changed_lines)
  match_moved(edit heirs, out_of_order)
  heirs
}

fn match_lines(edit heirs: Map<Spot, Spot>, gone: [Occurrence], come: [Occurrence]) -> Unmatched {
  var rest = Unmatched {}
  (earlier, later) = (by_line(gone), by_line(come))
  for change in changes(earlier.map(line => keys_of(line)), later.map(line => keys_of(line))) {
    match change {
      :same(from, to) => for at, word in earlier[from] {
        try_heir(edit heirs, edit rest, word, later[to][at])
      }
      :removed(from) => rest.gone.extend(earlier[from])
      :added(to) => rest.come.extend(later[to])
    }
  }

  rest
}

fn match_words(edit heirs: Map<Spot, Spot>, words: Unmatched) -> Unmatched {
  var rest = Unmatched {}
  for change in changes(keys_of(words.gone), keys_of(words.come)) {
    match change {
      :same(from, to) => try_heir(edit heirs, edit rest, words.gone[from], words.come[to])
      :removed(from) => rest.gone.push(words.gone[from])
      :added(to) => rest.come.push(words.come[to])
    }
  }

  rest
}

// A diff misses a word that has moved past others, but it's still known by a word beside it.
fn match_moved(edit heirs: Map<Spot, Spot>, take words: Unmatched) {
  for word in words.gone {
    if words.come.find_where(it => is_in_same_phrase(word, it)) is some(at) {
      heirs[word.spot] = words.come.remove(at).spot
    }
  }
}

fn try_heir(edit heirs: Map<Spot, Spot>, edit rest: Unmatched, word: Occurrence, heir: Occurrence) {
  if is_in_same_phrase(word, heir) {
    heirs[word.spot] = heir.spot
  } else {
    rest.gone.push(word)
    rest.come.push(heir)
  }
}

// Without this, a "the" in a newly pasted psalm would pass for a "the" of the old one.
fn is_in_same_phrase(a: Occurrence, b: Occurrence) -> Bool {
  a.context.word == b.context.word
    and ((a.beside.0 == b.beside.0 and a.beside.0 != "")
      or (a.beside.1 == b.beside.1 and a.beside.1 != ""))
}

fn keys_of(words: [Occurrence]) -> List<Text> { words.map(it => it.context.word) }

fn by_line(words: [Occurrence]) -> List<List<Occurrence>> {
  var lines = Map<Int, List<Occurrence>>()
  for word in words { lines.get_or_insert(word.spot.line, []).push(word) }
  lines.values()
}

// Whatever is the same at either end hasn't moved. Left to itself, a diff may pair one line of a
// refrain with another.
fn changes<T: Key>(earlier: [T], later: [T]) -> List<ItemChange> {
  shorter = min(earlier.size, later.size)
  var head = 0, tail = 0
  while head < shorter and earlier[head] == later[head] { head += 1 }
  while head + tail < shorter and earlier[earlier.size - 1 - tail] == later[later.size - 1 - tail] {
    tail += 1
  }

  (earlier_end, later_end) = (earlier.size - tail, later.size - tail)

  var found = List.filled_by(head, at => ItemChange.same(at, at))
  for change in diff.items(earlier[head..earlier_end], later[head..later_end]) {
    found.push(match change {
      :same(from, to) => :same(head + from, head + to)
      :removed(from) => :removed(head + from)
      :added(to) => :added(head + to)
    })
  }

  found + List.filled_by(tail, at => ItemChange.same(earlier_end + at, later_end + at))
}
