// Parts a typed row into its directions, the cues at its ends, and the body that's read as words.
import ./colons
import ./letters { letters_of }
import ./spacing { push, with_single_spaces }

// `at` is how many bytes of the row come before it, once its spaces have been tidied.
pub data Direction { text: Text, at: Size }

// `opening` and `closing` are each a cue, or empty. A cue that's alone in its row closes it. The
// body has a "*" for each colon that stood alone, so nothing that reads it can tell the two apart.
pub data Row { opening: Text, body: Text, closing: Text, directions: List<Direction> }

// A row's letters, less those between a "{" and the next "}".
spec fn letters_outside(row: Str) -> [Int] {
  decreases row.size

  (before, some(opened)) = row.cut('{') else return letters_of(row)
  (_, some(after)) = opened.cut('}') else return letters_of(row)
  letters_of(before) + letters_outside(after)
}

pub fn read(typed: Str) -> Row {
  // The body has every letter that isn't in a direction, or in a cue at one end.
  claim letters_of(result.opening) + letters_of(result.body) + letters_of(result.closing)
    == letters_outside(typed)
  claim result.opening.is_empty() or (is_cue(result.opening) and result.body.starts_with(" "))
  claim result.closing.is_empty()
    or (is_cue(result.closing) and (result.body.is_empty() or result.body.ends_with(" ")))

  (text, directions) = cut_directions(typed)
  (opening, body, closing) = cut_cues(text)
  Row { opening, body, closing, directions }
}

// What's typed up to a direction or the row's end, and what's between that direction's braces.
pub data Stretch { text: Str, direction: Str? }

pub fn stretches(typed: Str) -> List<Stretch> {
  claim result.flat_map(it => letters_of(it.text)) == letters_outside(typed)

  var found = List<Stretch>(), rest = typed
  loop {
    invariant found.flat_map(it => letters_of(it.text)) + letters_outside(rest)
      == letters_outside(typed)

    (before, some(opened)) = rest.cut('{') else break
    (inside, some(after)) = opened.cut('}') else break
    found.push(Stretch { text: before, direction: inside })
    rest = after
  }

  found.push(Stretch { text: rest, direction: none })
  found
}

// Gives the row with single spaces and a "*" for each lone colon, and without its directions.
fn cut_directions(typed: Str) -> (Text, List<Direction>) {
  claim letters_of(result.0) == letters_outside(typed)

  var text = "", directions = List<Direction>(), before: Str = ""
  all = stretches(typed)
  for at, stretch in all {
    invariant letters_of(text) == all[..at].flat_map(it => letters_of(it.text))

    add_stretch(edit text, before, stretch.text)
    if not stretch.text.is_empty() { before = stretch.text }
    if stretch.direction is some(inside) {
      directions.push(Direction { text: with_single_spaces(inside), at: text.size })
    }
  }

  (text, directions)
}

// A space takes the place of the directions between this stretch and the one `before`.
fn add_stretch(edit text: Text, before: Str, stretch: Str) {
  claim letters_of(text) == letters_of(old text) + letters_of(stretch)

  tidy = with_single_spaces(colons.as_signs(stretch))
  if not text.is_empty() and not tidy.is_empty() and not colons.stays_with_word(before, stretch) {
    push(edit text, ' ')
  }

  text.add(tidy)
}

fn is_cue(text: Str) -> Bool { text is "R." | "℟" | "℟." | "(R.)" | "(℟)" | "(℟.)" }

fn cut_cues(text: Str) -> (Str, Str, Str) {
  claim text.bytes == result.0.bytes + result.1.bytes + result.2.bytes

  last = text.find_last(' ').map(at => at + 1) else 0
  to = if is_cue(text[last..]) { last } else { text.size }
  first = text[..to].find(' ') else 0
  from = if is_cue(text[..first]) { first } else { 0 }
  (text[..from], text[from..to], text[to..])
}

pub fn Row.has_cue(self) -> Bool { not @opening.is_empty() or not @closing.is_empty() }

pub fn Row.is_blank(self) -> Bool {
  @body.is_empty() and not @has_cue() and @directions.is_empty()
}

pub type Region = opening | body | closing

// Gives the directions ahead of the opening cue, those past the closing one, or the others.
pub fn Row.directions_in(self, region: Region) -> List<Direction> {
  @directions.filter(it => match region {
    :opening => it.at < @opening.size
    :body => @opening.size <= it.at <= @opening.size + @body.size
    :closing => it.at > @opening.size + @body.size
  })
}
