// The sung words of a text, each with its neighbors and the place of its letters.
import json { Json }
import ../edits { Extent }
import ../reading/extents
import ../reading/verses { Reading }
import ../syllables { Spot }

// A word and its neighbors in its line, by which it's known if it's typed or pasted back.
// `repeat` tells apart those that are otherwise alike, as in a refrain. It counts those in one
// edit, since they may be moved together, or else those in the whole psalm.
pub data Context is Json {
  before: Text,
  word: Text,
  after: Text,
  repeat: Int = 0,
  is_in_whole: Bool = false,
}

pub fn Context.uncounted(self) -> Context { Context { ..self, repeat: 0, is_in_whole: false } }

pub fn Context.is_alone(self) -> Bool { @before.is_empty() and @after.is_empty() }

// A text, and the keys of the words in each of its lines.
pub type Passage { pub readonly text: Str, reading: Reading, pub readonly keys: List<List<Text>> }

pub fn Passage.new(text: Str) -> Passage {
  reading = verses.read(text)
  keys = reading.lines.map(line => line.keys())
  Passage { text, reading, keys }
}

// One word of a passage, whose context isn't counted yet. `beside` has its neighbors, which for a
// word that's alone in its line are in the next lines.
pub data Occurrence { spot: Spot, context: Context, beside: (Text, Text), letters: Extent }

pub fn Passage.words(self) -> List<Occurrence> {
  var found = List<Occurrence>()
  letters = extents.of_lines(@reading, @text)
  for line, keys in @keys {
    for at, word in keys {
      (before, after) = (keys.get(at - 1) else "", keys.get(at + 1) else "")
      beside: (Text, Text) = if keys.size > 1 {
        (before, after)
      } else {
        (@keys.get(line - 1)?.last() else "", @keys.get(line + 1)?.first() else "")
      }

      found.push(Occurrence {
        spot: Spot { line, word: at },
        context: Context { before, word, after },
        beside,
        letters: letters[line][at],
      })
    }
  }

  found
}

// Whether some words are all of a psalm's, or just those that an edit took or brought.
pub type Scope = in_whole | in_edit

// Gives each word's context, with its repeats counted among these words.
pub fn counted(words: [Occurrence], scope: Scope) -> Map<Spot, Context> {
  var found = Map<Spot, Context>(), seen = Map<Context, Int>()
  for word in words {
    edit count = seen.get_or_insert(word.context, 0)
    found[word.spot] = Context { ..word.context, repeat: count, is_in_whole: scope is :in_whole }
    count += 1
  }

  found
}
