// A line is the words that are sung to one part of the tune.
import ../tune { Part }
import ./typed_words { Word }

pub data Line { number: Text, part: Part, opens_stanza: Bool, words: List<Word> }
  where words.size > 0

pub fn Line.keys(self) -> List<Text> { @words.map(word => word.key()) }

// Digits and "&" stand for words that can't be guessed, so they don't get the notes that they need.
pub fn Line.needs_spelling_out(self) -> Bool {
  @words.any(
    word => has_shorthand(word.before)
      or word.letters.any(it => has_shorthand(it))
      or has_shorthand(word.after)
  )
}

fn has_shorthand(text: Str) -> Bool { text.bytes.any(byte => byte.is_digit() or byte == '&') }
