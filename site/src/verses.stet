// Reads typed text as lines of words, and decides which part of the tune each line is sung to.
import unicode
import ./tune { Part }

// `before` and `after` hold the punctuation and the space around the letters. A letter is a whole
// grapheme, so an accent is never parted from its vowel.
pub data Word { before: Text, letters: List<Text>, after: Text = "" } where letters.size > 0

// Two words with the same key are the same word, however they're capitalized.
pub fn Word.key(self) -> Text {
  unicode.lower(unicode.nfc(@letters.join(""))).replace("’", "'")
}

pub data Line { number: Text, part: Part, opens_stanza: Bool, words: List<Word> }
  where words.size > 0

pub fn Line.keys(self) -> List<Text> { @words.map(word => word.key()) }

// A line before its part is settled. `asked` is the part that a typed * or † gave it.
data Draft { number: Text, asked: Part?, words: List<Word> } where words.size > 0

pub fn lines(text: Str) -> List<Line> {
  var found = List<Line>(), stanza = List<Draft>(), number = ""
  for row in text.lines() {
    tidy = unicode.words(row).join(" ")
    if tidy.is_empty() { found.append(settle(replace(edit stanza, []))) }
    (digits, rest) = cut_number(tidy)
    if not digits.is_empty() { number = digits }
    for (piece, asked) in cut_at_signs(rest) {
      words = read_words(piece.trim())
      if not words.is_empty() {
        stanza.push(Draft { number: replace(edit number, ""), asked, words })
      }
    }
  }

  found + settle(stanza)
}

// A verse's number isn't sung. It may be followed by a full stop, or run straight into a word.
fn cut_number(row: Str) -> (Str, Str) {
  (digits, after) = unicode.split_prefix_where(row, c => c.is_digit())
  rest = after.strip_prefix(".") else after
  if digits.is_empty() or rest.starts_with(",") { ("", row) } else { (digits, rest) }
}

fn cut_at_signs(row: Str) -> List<(Text, Part?)> {
  var pieces = List<(Text, Part?)>(), piece = ""
  for c in row.chars {
    match c {
      '*' => pieces.push((replace(edit piece, ""), Part.first_half))
      '†' | '+' => pieces.push((replace(edit piece, ""), Part.flex))
      else => piece.push_char(c)
    }
  }

  pieces.push((piece, none))
  pieces
}

fn read_words(line: Str) -> List<Word> {
  var graphemes = List<Str>(), words = List<Word>(), gap = ""
  for grapheme in unicode.graphemes(line) { graphemes.push(grapheme) }
  for at, grapheme in graphemes {
    if not is_in_word(graphemes, at) {
      gap.add(grapheme)
    } else if gap.is_empty() and edit words.last() is some(word) {
      word.letters.push(grapheme)
    } else {
      begin_word(edit words, replace(edit gap, ""), grapheme)
    }
  }

  if edit words.last() is some(word) { word.after = gap }
  words
}

// What follows the gap's last space, such as an opening quote, goes with the new word.
fn begin_word(edit words: List<Word>, gap: Str, letter: Str) {
  var split = 0
  if edit words.last() is some(previous) {
    split = gap.find_last(' ').map(at => at + 1) else gap.size
    previous.after = gap[..split]
  }

  words.push(Word { before: gap[split..], letters: [letter] })
}

fn is_in_word(graphemes: [Str], at: Int) -> Bool {
  if graphemes[at] is not "'" | "’" { return is_letter(graphemes[at]) }
  0 < at < graphemes.size - 1 and is_letter(graphemes[at - 1]) and is_letter(graphemes[at + 1])
}

fn is_letter(grapheme: Str) -> Bool {
  grapheme.chars.any(c => unicode.is_letter(c) or c.is_digit())
}

fn settle(stanza: [Draft]) -> List<Line> {
  var settled = List<Line>()
  for at, draft in stanza {
    part = draft.asked else usual_part(settled.last()?.part else :second_half, stanza[at + 1..])
    settled.push(Line { number: draft.number, part, opens_stanza: at == 0, words: draft.words })
  }

  settled
}

// Lines go in pairs. If there's an odd one, the last three make one verse, so that a stanza always
// comes to rest on the tune's ending.
fn usual_part(previous: Part, following: [Draft]) -> Part {
  if previous is :first_half or following.is_empty() { return :second_half }
  if following[0].asked is not none { return :flex }
  if previous is :second_half and following.size == 2 and following[1].asked is none {
    :flex
  } else {
    :first_half
  }
}
