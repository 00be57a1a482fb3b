// Finds where the directions in a row of words were typed, among its words, punctuation and signs.
import ./reading/extents
import ./reading/rows { Row }
import ./reading/signs
import ./reading/typed_words { Word }
import ./reading/verse_numbers { cut_number }

pub type Aside = direction(Text) | marks(Text)

// What's shown around a word's letters, in this order. `before` and `after` are the punctuation
// that no direction parts from them, and a line's sign comes after `trail`.
pub data Frame {
  lead: List<Aside> = [],
  before: Text,
  after: Text,
  trail: List<Aside> = [],
  past_sign: List<Aside> = [],
}

type Side = before | after | past_sign

// A direction beside a word. `marks` is how many bytes of the punctuation on that side were typed
// ahead of it.
data Insertion { text: Text, side: Side, marks: Int }

// Takes all the words of a row, and gives a frame to those that have a direction beside them.
pub fn frames(row: Row, words: [Word]) -> List<Frame?> {
  require words.size > 0

  var insertions = List.filled(words.size, List<Insertion>())
  ends = extents.word_ends(row, words)
  for direction in row.directions_in(:opening) + row.directions_in(:body) {
    if direction.text.is_empty() { continue }
    at = max(direction.at - row.opening.size, 0)
    passed = ends.partition_point(end => end <= at)
    gap = if passed == 0 { opening_marks(row, at) } else { row.body[ends[passed - 1]..at] }
    signless = signs.without_signs(gap)
    marks = signless.bytes.count(byte => byte != ' ')
    (word, side, ahead) = if passed == 0 {
      (0, Side.before, marks)
    } else if signless == gap {
      (passed - 1, Side.after, marks)
    } else if passed < words.size {
      (passed, Side.before, 0)
    } else {
      (passed - 1, Side.past_sign, 0)
    }

    insertions[word].push(Insertion { text: direction.text, side, marks: ahead })
  }

  List.filled_by(words.size, at => frame(words[at], insertions[at]))
}

// What was typed ahead of a direction that comes before the first word, less any verse number.
fn opening_marks(row: Row, at: Int) -> Str {
  shown = if row.opening.is_empty() { cut_number(row.body).1 } else { row.body[..] }
  row.body[min(row.body.size - shown.size, at)..at]
}

fn frame(word: Word, insertions: [Insertion]) -> Frame? {
  if insertions.is_empty() { return none }
  before = insertions.filter(it => it.side is :before)
  after = insertions.filter(it => it.side is :after)
  (ahead, behind) = (cut(word.before, before), cut(word.after, after))
  var framed = Frame { before: ahead[before.size], after: behind[0] }
  if not before.is_empty() { framed.before = ahead[before.size].trim_start() }
  for at, it in before { framed.lead.append(loose(ahead[at]) + [:direction(it.text)]) }
  for at, it in after {
    framed.trail.append([Aside.direction(it.text)].list() + loose(behind[at + 1]))
  }

  framed.past_sign = insertions.filter(it => it.side is :past_sign).map(it => :direction(it.text))
  framed
}

// Cuts punctuation at each direction, and so gives one piece more than there are directions.
fn cut(marks: Str, insertions: [Insertion]) -> List<Str> {
  var pieces = List<Str>(), from = 0, to = 0, passed = 0
  for it in insertions {
    while passed < it.marks and to < marks.size {
      if marks[to] != ' ' { passed += 1 }
      to += 1
    }

    pieces.push(marks[from..to])
    from = to
  }

  pieces + [marks[from..]]
}

fn loose(marks: Str) -> List<Aside> {
  if marks.is_blank() { [] } else { [:marks(marks.trim())] }
}
