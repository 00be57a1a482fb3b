// The words of the psalms whose spelling misleads. lexicon.txt divides each by hyphens, and has its
// stressed syllables in capitals. Its groups are names, compounds, words with a sounded -ed, and
// the rest.
import ./words { Beat }

const written: [u8] = embed "lexicon.txt"

const entries =
  Map.of(written.words().list(), entry => (entry.lower_ascii().replace("-", ""), read(entry)))

pub fn find(word: [u8]) -> List<Beat>? { entries.get(word) }

fn read(entry: [u8]) -> List<Beat> {
  var beats = List<Beat>(), start = 0
  for syllable in entry.split('-') {
    beats.push(Beat { start, is_stressed: syllable[0] is 'A'..='Z' })
    start += syllable.size
  }

  beats
}
