// Cuts a line into words, each with the punctuation that's around it.
import unicode
import ./letters { letters_of }

// `before` and `after` hold the punctuation and the space around the letters. A letter is a whole
// grapheme, so an accent is never parted from its vowel.
pub data Word { before: Text, letters: List<Text>, after: Text = "" } where letters.size > 0

// Two words with the same key are the same word, however they're capitalized.
pub fn Word.key(self) -> Text {
  unicode.lower(unicode.nfc(@letters.join(""))).replace("’", "'")
}

// The letters that the words hold, leaving out whatever is before or after them.
pub spec fn letters_in(words: [Word]) -> [Int] {
  words.flat_map(word => word.letters.flat_map(letter => letters_of(letter)))
}

pub fn read_words(line: Str) -> List<Word> {
  claim letters_in(result) == letters_of(line)

  var words = List<Word>(), gap = ""
  graphemes = graphemes_of(line)
  for at, grapheme in graphemes {
    invariant letters_in(words) == graphemes[..at].flat_map(done => letters_of(done))

    if not is_in_word(graphemes, at) {
      gap.add(grapheme)
    } else if gap.is_empty() and edit words.last() is some(word) {
      word.letters.push(grapheme)
    } else {
      begin_word(edit words, replace(edit gap, ""), grapheme)
    }
  }

  if edit words.last() is some(word) { word.after = gap }
  words
}

fn graphemes_of(line: Str) -> List<Str> {
  claim result.flat_map(grapheme => letters_of(grapheme)) == letters_of(line)

  var graphemes = List<Str>(), rest = line
  while not rest.is_empty() {
    invariant graphemes.flat_map(done => letters_of(done)) + letters_of(rest) == letters_of(line)

    grapheme = unicode.first_graphemes(rest, 1)
    rest = rest[grapheme.size..]
    proof letters.of_joined(grapheme, rest)
    graphemes.push(grapheme)
  }

  graphemes
}

// What follows the gap's last space, such as an opening quote, goes with the new word.
fn begin_word(edit words: List<Word>, gap: Str, letter: Str) {
  claim letters_in(words) == letters_in(old words) + letters_of(letter)

  var split = 0
  if edit words.last() is some(previous) {
    split = gap.find_last(' ').map(at => at + 1) else gap.size
    previous.after = gap[..split]
  }

  words.push(Word { before: gap[split..], letters: [letter] })
}

fn is_in_word(graphemes: [Str], at: Int) -> Bool {
  require 0 <= at < graphemes.size
  claim result or letters_of(graphemes[at]).is_empty()

  if graphemes[at] is not "'" | "’" { return is_letter(graphemes[at]) }
  0 < at < graphemes.size - 1 and is_letter(graphemes[at - 1]) and is_letter(graphemes[at + 1])
}

fn is_letter(grapheme: Str) -> Bool {
  claim result or letters_of(grapheme).is_empty()

  for c in grapheme.chars {
    if unicode.is_letter(c) or c.is_digit() { return true }
  }

  false
}
