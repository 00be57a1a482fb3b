// Divides a line into syllables, each with an estimate of its stress.
import json { Json }
import unicode
import ./english/rhythm { Step }
import ./english/words { Beat }
import ./reading/lines { Line }
import ./reading/typed_words { Word }

// Which word of which line, both counted from 0.
pub data Spot is Json { line: Int, word: Int }

// A syllable is the letters `from..to` of a word, and `vowel` is the one at its heart.
pub data Syllable { spot: Spot, from: Int, to: Int, vowel: Int, text: Text, seems_stressed: Bool }
  where from <= vowel < to

// The letters at which syllables begin, for the words that have been divided by hand.
pub type Divisions = Map<Text, List<Int>>

const acute = '\u{301}'
const grave = '\u{300}'
const diaeresis = '\u{308}'

// The syllables run from the first letter of the first word to the last letter of the last, with
// no letter left out, repeated or changed.
pub spec fn spell(syllables: [Syllable], words: [Word]) -> Bool {
  if syllables.is_empty() { return words.is_empty() }
  (first, last) = (syllables[0], syllables[syllables.size - 1])
  (every syllable in syllables { is_part_of(syllable, words) })
    and first.spot.word == 0
    and first.from == 0
    and (every i in 1..syllables.size { comes_next(syllables[i - 1], syllables[i], words) })
    and last.spot.word == words.size - 1
    and ends_word(last, words)
}

spec fn is_part_of(syllable: Syllable, words: [Word]) -> Bool {
  word = words.get(syllable.spot.word) else return false
  0 <= syllable.from
    and syllable.to <= word.letters.size
    and syllable.text == word.letters[syllable.from..syllable.to].join("")
}

spec fn comes_next(before: Syllable, after: Syllable, words: [Word]) -> Bool {
  if ends_word(before, words) {
    after.spot.word == before.spot.word + 1 and after.from == 0
  } else {
    after.spot.word == before.spot.word and after.from == before.to
  }
}

spec fn ends_word(syllable: Syllable, words: [Word]) -> Bool {
  words.get(syllable.spot.word)?.letters.size == syllable.to
}

pub fn of_line(line: Line, line_index: Int, divisions: Divisions) -> List<Syllable> {
  claim spell(result, line.words)
  claim every syllable in result { syllable.spot.line == line_index }

  var syllables = List<Syllable>(), steps = List<Step>()
  sung_as = read_hyphens(line.words, divisions)
  for index, word in line.words {
    invariant spell(syllables, line.words[..index])

    key = word.key()
    found =
      of_word(word, Spot { line: line_index, word: index }, divisions.get(key), sung_as[index])
    is_in_doubt = found.size == 1 and sung_as[index] is :whole_word and not has_mark(key, acute)
    for syllable in found {
      steps.push(Step {
        stress: if is_in_doubt { :in_doubt(key) } else { :settled },
        is_stressed: syllable.seems_stressed,
        is_before_pause: not word.after.is_blank(),
      })
    }

    syllables.append(found)
  }

  for at, is_stressed in rhythm.stresses(steps) { syllables[at].seems_stressed = is_stressed }
  syllables
}

// A word may be typed in as many hyphenated parts as it has syllables, as in "sal-va-tion". Each
// part is then sung as one of its syllables. Any other word is estimated by itself.
type SungAs = whole_word | one_syllable(is_stressed: Bool)

// Says how each word of a line is sung.
fn read_hyphens(typed: [Word], divisions: Divisions) -> List<SungAs> {
  var found = List<SungAs>(), letters = List<Text>()
  for at, word in typed {
    letters.append(word.letters)

    // An apostrophe may come with the hyphen, as in "prince-'s".
    if at < typed.size - 1 and without_hyphen(word.after) is some(rest) and rest is "" | "'" | "’" {
      if not rest.is_empty() { letters.push(rest) }
    } else {
      joined = Word { before: "", letters: replace(edit letters, []) }
      found.append(share_syllables(joined, typed[found.size..at + 1], divisions))
    }
  }

  found
}

// What's left of the gap between two words, if it has one hyphen.
fn without_hyphen(gap: Str) -> Text? {
  hyphen = try ["-", "\u{2010}", "\u{2011}"].first_where(it => gap.count(it) == 1)
  gap.replace(hyphen, "")
}

// Gives each part one of the joined word's syllables, if there are just enough.
fn share_syllables(joined: Word, parts: [Word], divisions: Divisions) -> List<SungAs> {
  if parts.size == 1 { return [:whole_word] }
  key = joined.key()
  found = estimate(joined, divisions.get(key), :whole_word)
  if found.pieces.size != parts.size { return List.filled(parts.size, :whole_word) }
  if has_mark(key, acute) {
    return parts.map(part => :one_syllable(has_mark(part.key(), acute)))
  }

  found.pieces.map(piece => :one_syllable(found.is_stressed(piece)))
}

fn of_word(word: Word, spot: Spot, division: read List<Int>?, sung_as: SungAs) -> List<Syllable> {
  claim result.first()?.from == 0 and result.last()?.to == word.letters.size
  claim every i in 1..result.size { result[i].from == result[i - 1].to }
  claim every it in result {
    it.spot == spot
      and 0 <= it.from
      and it.to <= word.letters.size
      and it.text == word.letters[it.from..it.to].join("")
  }

  found = estimate(word, division, sung_as)
  found.pieces.map(piece => Syllable {
    spot,
    from: piece.from,
    to: piece.to,
    vowel: vowel_in(found.spelling, piece.from, piece.to),
    text: word.letters[piece.from..piece.to].join(""),
    seems_stressed: found.is_stressed(piece),
  })
}

// How a word is divided, and which of its letters are `stressed`, wherever it stands.
data Estimate { spelling: List<u8>, pieces: List<Piece>, stressed: List<Int> }

fn Estimate.is_stressed(self, piece: Piece) -> Bool {
  @stressed.any(at => piece.from <= at < piece.to)
}

fn estimate(word: Word, division: read List<Int>?, sung_as: SungAs) -> Estimate {
  spelling = word.letters.map(letter => plain_letter(letter))
  beats: List<Beat> = match sung_as {
    :whole_word => words.beats(spelling)
    :one_syllable(is_stressed) => [Beat { start: 0, is_stressed }]
  }

  // A typed acute accent marks the stress, as it does in many psalters.
  var stressed = positions(word.letters.size).filter(at => has_mark(word.letters[at], acute))
  if stressed.is_empty() {
    for i, beat in beats {
      if beat.is_stressed {
        stressed.push(vowel_in(spelling, beat.start, beats.get(i + 1)?.start else spelling.size))
      }
    }
  }

  pieces = cut(word.letters, division else beats.map(beat => beat.start))
  Estimate { spelling, pieces, stressed }
}

fn positions(count: Size) -> List<Int> { List.filled_by(count, at => at) }

data Piece { from: Int, to: Int }

// However wrong `starts` may be, each letter is in just one piece, and they stay in order.
fn cut(letters: [Text], starts: [Int]) -> List<Piece> {
  claim every piece in result { 0 <= piece.from < piece.to <= letters.size }
  claim every i in 1..result.size { result[i].from == result[i - 1].to }
  claim (result.first()?.from else 0) == 0 and (result.last()?.to else 0) == letters.size

  var pieces = List<Piece>(), from = 0
  for to in 1..=letters.size {
    if to == letters.size or starts.has(to) {
      pieces.push(Piece { from, to })
      from = to
    }
  }

  pieces
}

fn vowel_in(spelling: [u8], from: Int, to: Int) -> Int {
  from + (spelling[from..to].find_where(letter => "aeiouyE".has(letter)) else 0)
}

// Spells a letter as english/spelling.stet asks. One from another alphabet counts as a consonant.
fn plain_letter(letter: Str) -> u8 {
  if letter is "'" | "’" { return '\'' }
  base = unicode.nfd(letter).lower_ascii()[0]
  if base == 'e' and (has_mark(letter, grave) or has_mark(letter, diaeresis)) { return 'E' }
  if base is 'a'..='z' { base } else { 'k' }
}

fn has_mark(letters: Str, mark: Char) -> Bool {
  letters.size > 1 and unicode.nfd(letters).chars.any(c => c == mark)
}
