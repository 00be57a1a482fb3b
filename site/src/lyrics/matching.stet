// Works out what became of each word when a text was edited.
import diff { ItemChange }
import json { Json }
import ../edits { Edit, Extent }
import ../syllables { Spot }
import ../reading/extents
import ../reading/verses { Reading }

// A word and its neighbors in its line, by which it's known if it's typed or pasted back.
// `repeat` tells apart those that are otherwise alike, as in a refrain. It counts those in one
// edit, since they may be moved together, or else those in the whole psalm.
pub data Context is Json {
  before: Text,
  word: Text,
  after: Text,
  repeat: Int = 0,
  is_in_whole: Bool = false,
}

pub fn Context.uncounted(self) -> Context { Context { ..self, repeat: 0, is_in_whole: false } }

pub fn Context.is_alone(self) -> Bool { @before.is_empty() and @after.is_empty() }

// A text, and the keys of the words in each of its lines.
pub type Passage { text: Str, reading: Reading, pub readonly keys: List<List<Text>> }

pub fn Passage.new(text: Str) -> Passage {
  reading = verses.read(text)
  keys = reading.lines.map(line => line.keys())
  Passage { text, reading, keys }
}

// `beside` has its neighbors, which for a word that's alone in its line are in the next lines.
data Placed { spot: Spot, context: Context, beside: (Text, Text), letters: Extent }

fn Passage.words(self) -> List<Placed> {
  var found = List<Placed>()
  letters = extents.of_lines(@reading, @text)
  for line, keys in @keys {
    for at, word in keys {
      (before, after) = (keys.get(at - 1) else "", keys.get(at + 1) else "")
      beside: (Text, Text) = if keys.size > 1 {
        (before, after)
      } else {
        (@keys.get(line - 1)?.last() else "", @keys.get(line + 1)?.first() else "")
      }

      found.push(Placed {
        spot: Spot { line, word: at },
        context: Context { before, word, after },
        beside,
        letters: letters[line][at],
      })
    }
  }

  found
}

pub type Matching {
  // The earlier text's words. One that isn't kept is removed, and may only be hidden, if its
  // letters are still there in a direction or another word.
  pub readonly stood: Map<Spot, Context>,
  pub readonly kept: Map<Spot, Spot> = Map(),
  pub readonly removed: Map<Spot, Context> = Map(),
  pub readonly hidden: Map<Spot, Extent> = Map(),

  // The later text's. One has arrived if it's new or has a new neighbor, as in a retyped line.
  stands: Map<Spot, Context>,
  pub readonly by_letters: Map<Extent, Spot>,
  by_context: Map<Context, List<Extent>> = Map(),
  arrived: Map<Context, Spot> = Map(),
  before_cursor: Map<Context, Spot> = Map(),
}

// A word that the edit didn't touch is followed by its letters, whatever is now beside it.
pub fn between(earlier: Passage, later: Passage, change: Edit) -> Matching {
  (before, after) = (earlier.words(), later.words())
  var matching = Matching {
    stood: numbered(before, true),
    stands: numbered(after, true),
    by_letters: Map.of(after, it => (it.letters, it.spot)),
  }

  for word in after {
    matching.by_context.get_or_insert(word.context, []).push(word.letters)
    if word.letters.from < change.from + change.added {
      matching.before_cursor[matching.stands[word.spot]] = word.spot
    }
  }

  var replaced = List<Placed>()
  for word in before {
    match change.moved(word.letters) {
      none => replaced.push(word)
      some(letters) => match matching.by_letters.get(letters) {
        some(spot) => matching.kept[word.spot] = spot
        none => matching.hidden[word.spot] = letters
      }
    }
  }

  matching.match_lines(replaced, after.filter(it => change.has_made(it.letters)))
  lost = before.filter(it => not matching.kept.has(it.spot))
  matching.removed = numbered(lost, false)

  var was = Map<Spot, Context>()
  for word in before {
    if matching.kept.get(word.spot) is some(spot) { was[spot] = word.context }
  }

  // A brace only hides a word's neighbors or shows them, which doesn't make it another word.
  cut = earlier.text.bytes[change.from..change.to]
  is_brace = concat([cut, later.text.bytes[change.from..change.from + change.added]]) is ['{' | '}']
  come = after.filter(it => was.get(it.spot) != it.context and not (is_brace and was.has(it.spot)))
  for spot, context in numbered(come, false) {
    matching.arrived[context] = spot
    matching.arrived[matching.stands[spot]] = spot
  }

  matching
}

// The word that has arrived in the first of these contexts to have one, leaving out some others.
pub fn Matching.arrival(self, contexts: [Context], others: [Extent] = []) -> Spot? {
  contexts
    .filter_map(it => @arrived.get(it))
    .first_where(spot => not others.any(it => @by_letters.get(it) == spot))
}

// Where the later text has words in these contexts.
pub fn Matching.twins(self, contexts: [Context]) -> List<Extent> {
  Set.of(contexts.flat_map(it => @by_context.get(it.uncounted()) else [])).keys()
}

// A word that has been typed in one of these contexts, if that comes before this word's own.
pub fn Matching.better_than(self, spot: Spot, contexts: [Context]) -> Spot? {
  own = contexts.find_where(it => it.uncounted() == @stands[spot].uncounted()) else contexts.size
  contexts[..own].filter_map(it => @arrived.get(it) else @before_cursor.get(it)).first()
}

// Whole lines are matched first, so that a change in one line can't disturb another that has some
// of the same words.
fn Matching.match_lines(edit self, gone: [Placed], come: [Placed]) {
  var removed = List<Placed>(), added = List<Placed>()
  (earlier, later) = (by_line(gone), by_line(come))
  for change in changes(earlier.map(line => keys_of(line)), later.map(line => keys_of(line))) {
    match change {
      :same(from, to) => for at, word in earlier[from] {
        @pass(word, later[to][at], edit removed, edit added)
      }
      :removed(from) => removed.extend(earlier[from])
      :added(to) => added.extend(later[to])
    }
  }

  @match_words(removed, added)
}

fn Matching.match_words(edit self, gone: [Placed], come: [Placed]) {
  var removed = List<Placed>(), added = List<Placed>()
  for change in changes(keys_of(gone), keys_of(come)) {
    match change {
      :same(from, to) => @pass(gone[from], come[to], edit removed, edit added)
      :removed(from) => removed.push(gone[from])
      :added(to) => added.push(come[to])
    }
  }

  // A diff misses a word that has moved past others, but it's still known by a word beside it.
  for word in removed {
    if added.find_where(it => is_in_same_phrase(word, it)) is some(at) {
      @kept[word.spot] = added.remove(at).spot
    }
  }
}

fn Matching.pass(
  edit self,
  word: Placed,
  heir: Placed,
  edit removed: List<Placed>,
  edit added: List<Placed>,
) {
  if is_in_same_phrase(word, heir) {
    @kept[word.spot] = heir.spot
  } else {
    removed.push(word)
    added.push(heir)
  }
}

// Without this, a "the" in a newly pasted psalm would pass for a "the" of the old one.
fn is_in_same_phrase(a: Placed, b: Placed) -> Bool {
  a.context.word == b.context.word
    and ((a.beside.0 == b.beside.0 and a.beside.0 != "")
      or (a.beside.1 == b.beside.1 and a.beside.1 != ""))
}

fn keys_of(words: [Placed]) -> List<Text> { words.map(it => it.context.word) }

fn by_line(words: [Placed]) -> List<List<Placed>> {
  var lines = Map<Int, List<Placed>>()
  for word in words { lines.get_or_insert(word.spot.line, []).push(word) }
  lines.values()
}

// Whatever is the same at either end hasn't moved. Left to itself, a diff may pair one line of a
// refrain with another.
fn changes<T: Key>(earlier: [T], later: [T]) -> List<ItemChange> {
  shorter = min(earlier.size, later.size)
  var head = 0, tail = 0
  while head < shorter and earlier[head] == later[head] { head += 1 }
  while head + tail < shorter and earlier[earlier.size - 1 - tail] == later[later.size - 1 - tail] {
    tail += 1
  }

  (earlier_end, later_end) = (earlier.size - tail, later.size - tail)

  var found = List.filled_by(head, at => ItemChange.same(at, at))
  for change in diff.items(earlier[head..earlier_end], later[head..later_end]) {
    found.push(match change {
      :same(from, to) => :same(head + from, head + to)
      :removed(from) => :removed(head + from)
      :added(to) => :added(head + to)
    })
  }

  found + List.filled_by(tail, at => ItemChange.same(earlier_end + at, later_end + at))
}

fn numbered(words: [Placed], is_in_whole: Bool) -> Map<Spot, Context> {
  var found = Map<Spot, Context>(), seen = Map<Context, Int>()
  for word in words {
    edit count = seen.get_or_insert(word.context, 0)
    found[word.spot] = Context { ..word.context, repeat: count, is_in_whole }
    count += 1
  }

  found
}
