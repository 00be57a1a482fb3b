// Divides a line into syllables, each with an estimate of its stress.
import json { Json }
import unicode
import ./english/rhythm { Step }
import ./english/words { Beat }
import ./reading/lines { Line }
import ./reading/typed_words { Word }

// Which word of which line, both counted from 0.
pub data Spot is Json { line: Int, word: Int }

// A syllable is the letters `from..to` of a word, and `vowel` is the one at its heart.
pub data Syllable { spot: Spot, from: Int, to: Int, vowel: Int, text: Text, seems_stressed: Bool }
  where from <= vowel < to

// The letters at which syllables begin, for the words that have been divided by hand.
pub type Divisions = Map<Text, List<Int>>

const acute = '\u{301}'
const grave = '\u{300}'
const diaeresis = '\u{308}'

// The syllables run from the first letter of the first word to the last letter of the last, with
// no letter left out, repeated or changed.
pub spec fn spell(syllables: [Syllable], words: [Word]) -> Bool {
  if syllables.is_empty() { return words.is_empty() }
  (first, last) = (syllables[0], syllables[syllables.size - 1])
  (every syllable in syllables { is_part_of(syllable, words) })
    and first.spot.word == 0
    and first.from == 0
    and (every i in 1..syllables.size { comes_next(syllables[i - 1], syllables[i], words) })
    and last.spot.word == words.size - 1
    and ends_word(last, words)
}

spec fn is_part_of(syllable: Syllable, words: [Word]) -> Bool {
  word = words.get(syllable.spot.word) else return false
  0 <= syllable.from
    and syllable.to <= word.letters.size
    and syllable.text == word.letters[syllable.from..syllable.to].join("")
}

spec fn comes_next(before: Syllable, after: Syllable, words: [Word]) -> Bool {
  if ends_word(before, words) {
    after.spot.word == before.spot.word + 1 and after.from == 0
  } else {
    after.spot.word == before.spot.word and after.from == before.to
  }
}

spec fn ends_word(syllable: Syllable, words: [Word]) -> Bool {
  words.get(syllable.spot.word)?.letters.size == syllable.to
}

pub fn of_line(line: Line, line_index: Int, divisions: Divisions) -> List<Syllable> {
  claim spell(result, line.words)
  claim every syllable in result { syllable.spot.line == line_index }

  var syllables = List<Syllable>(), steps = List<Step>()
  as_parts = stresses_as_parts(line.words, divisions)
  for index, word in line.words {
    invariant spell(syllables, line.words[..index])

    key = word.key()
    found =
      of_word(word, Spot { line: line_index, word: index }, divisions.get(key), as_parts[index])
    is_in_doubt = found.size == 1 and as_parts[index] is none and not has_mark(key, acute)
    for syllable in found {
      steps.push(Step {
        word: if is_in_doubt { key } else { "" },
        is_stressed: syllable.seems_stressed,
        is_before_pause: not word.after.is_blank(),
      })
    }

    syllables.append(found)
  }

  for at, is_stressed in rhythm.stresses(steps) { syllables[at].seems_stressed = is_stressed }
  syllables
}

// A word may be typed in as many hyphenated parts as it has syllables. This gives the stress of
// each such part, and none for the line's other words.
fn stresses_as_parts(typed: [Word], divisions: Divisions) -> List<Bool?> {
  var found = List<Bool?>(), letters = List<Text>()
  for at, word in typed {
    letters.append(word.letters)
    if at < typed.size - 1 and beside_hyphen(word.after) is some(apostrophe) {
      if not apostrophe.is_empty() { letters.push(apostrophe) }
    } else {
      whole = Word { before: "", letters: replace(edit letters, []) }
      found.append(stresses_of_parts(typed[found.size..at + 1], whole, divisions))
    }
  }

  found
}

fn stresses_of_parts(parts: [Word], whole: Word, divisions: Divisions) -> List<Bool?> {
  if parts.size == 1 { return [none] }
  key = whole.key()
  sung = of_word(whole, Spot { line: 0, word: 0 }, divisions.get(key), none)
  if sung.size != parts.size { return List.filled(parts.size, none) }
  if has_mark(key, acute) { return parts.map(part => some(has_mark(part.key(), acute))) }
  sung.map(it => some(it.seems_stressed))
}

// If two words are joined by a hyphen, this gives any apostrophe that's with it, as in "prince-'s".
fn beside_hyphen(gap: Str) -> Text? {
  hyphen = try ["-", "\u{2010}", "\u{2011}"].first_where(it => gap.count(it) == 1)
  rest = gap.replace(hyphen, "")
  if rest is "" | "'" | "’" { rest } else { none }
}

// `as_part` is its stress, if it's one syllable of a hyphenated word.
fn of_word(word: Word, spot: Spot, division: read List<Int>?, as_part: Bool?) -> List<Syllable> {
  claim result.first()?.from == 0 and result.last()?.to == word.letters.size
  claim every i in 1..result.size { result[i].from == result[i - 1].to }
  claim every it in result {
    it.spot == spot
      and 0 <= it.from
      and it.to <= word.letters.size
      and it.text == word.letters[it.from..it.to].join("")
  }

  spelling = word.letters.map(letter => plain_letter(letter))
  beats: List<Beat> = if as_part is some(is_stressed) {
    [Beat { start: 0, is_stressed }]
  } else {
    words.beats(spelling)
  }

  // A typed acute accent marks the stress, as it does in many psalters.
  var stressed = positions(word.letters.size).filter(at => has_mark(word.letters[at], acute))
  if stressed.is_empty() {
    for i, beat in beats {
      if beat.is_stressed {
        stressed.push(vowel_in(spelling, beat.start, beats.get(i + 1)?.start else spelling.size))
      }
    }
  }

  pieces = cut(word.letters, division else beats.map(beat => beat.start))
  pieces.map(piece => Syllable {
    spot,
    from: piece.from,
    to: piece.to,
    vowel: vowel_in(spelling, piece.from, piece.to),
    text: word.letters[piece.from..piece.to].join(""),
    seems_stressed: stressed.any(at => piece.from <= at < piece.to),
  })
}

fn positions(count: Size) -> List<Int> { List.filled_by(count, at => at) }

data Piece { from: Int, to: Int }

// However wrong `starts` may be, each letter is in just one piece, and they stay in order.
fn cut(letters: [Text], starts: [Int]) -> List<Piece> {
  claim every piece in result { 0 <= piece.from < piece.to <= letters.size }
  claim every i in 1..result.size { result[i].from == result[i - 1].to }
  claim (result.first()?.from else 0) == 0 and (result.last()?.to else 0) == letters.size

  var pieces = List<Piece>(), from = 0
  for to in 1..=letters.size {
    if to == letters.size or starts.has(to) {
      pieces.push(Piece { from, to })
      from = to
    }
  }

  pieces
}

fn vowel_in(spelling: [u8], from: Int, to: Int) -> Int {
  from + (spelling[from..to].find_where(letter => "aeiouyE".has(letter)) else 0)
}

// Spells a letter as english/spelling.stet asks. One from another alphabet counts as a consonant.
fn plain_letter(letter: Str) -> u8 {
  if letter is "'" | "’" { return '\'' }
  base = unicode.nfd(letter).lower_ascii()[0]
  if base == 'e' and (has_mark(letter, grave) or has_mark(letter, diaeresis)) { return 'E' }
  if base is 'a'..='z' { base } else { 'k' }
}

fn has_mark(letters: Str, mark: Char) -> Bool {
  letters.size > 1 and unicode.nfd(letters).chars.any(c => c == mark)
}
