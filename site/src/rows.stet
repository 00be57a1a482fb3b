// Parts a typed row into the cues at its ends, and the body that's read as words.
import ./letters { letters_of }
import ./verses { with_single_spaces }

// `opening` and `closing` are each a cue, or empty. A cue that's alone in its row closes it.
pub data Row { opening: Text, body: Text, closing: Text }

pub fn read(typed: Str) -> Row {
  cut_cues(with_single_spaces(typed))
}

fn is_cue(text: Str) -> Bool { text is "R." | "℟" | "℟." | "(R.)" | "(℟)" | "(℟.)" }

fn cut_cues(text: Str) -> Row {
  last = text.find_last(' ').map(at => at + 1) else 0
  to = if is_cue(text[last..]) { last } else { text.size }
  first = text[..to].find(' ') else 0
  from = if is_cue(text[..first]) { first } else { 0 }
  Row { opening: text[..from], body: text[from..to], closing: text[to..] }
}

pub fn Row.has_cue(self) -> Bool { not @opening.is_empty() or not @closing.is_empty() }

pub fn Row.is_blank(self) -> Bool { @body.is_empty() and not @has_cue() }
