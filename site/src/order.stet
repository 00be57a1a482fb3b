// The order in which a psalm's lines are shown and sung. A repeat holds nothing but the index of a
// response's line, so it can't come to differ from it.
import ./framing { Frame }
import ./reading/lines { Line }
import ./reading/rows { Direction }
import ./reading/verses { Outline, Reading }

pub type Kind = verse | response | repeat

// What stands on a row of its own between the lines, and isn't sung.
pub type Rubric = directions(List<Text>) | no_response
pub data Interlude { rubric: Rubric, opens_stanza: Bool }

// One line of the sheet. `line` is its index among the lines that were typed. `frames` has the
// directions that were typed in it, by their words' indexes.
pub data Entry {
  line: Int,
  kind: Kind,
  opens_stanza: Bool,
  above: List<Interlude>,
  frames: Map<Int, Frame> = Map(),
}

pub type Order {
  pub readonly entries: List<Entry> = [],
  pub readonly below: List<Interlude> = [],

  // How many of `below` are parted from whatever comes next. The rest are its heading.
  parted: Int = 0,
  is_after_break: Bool = true,
}

// The lines of the last of these rows that's a response, if any is.
spec fn last_response(outlines: [Outline]) -> [Int] {
  last = outlines.last() else return []
  if not last.row.opening.is_empty() and not last.lines.is_empty() { return last.lines }
  last_response(outlines[..outlines.size - 1])
}

// Each row's own lines, and then the nearest response for each cue that doesn't start one.
spec fn as_sung(outlines: [Outline]) -> [Int] {
  last = outlines.last() else return []
  response = last_response(outlines)
  as_sung(outlines[..outlines.size - 1])
    + last.lines
    + (if not last.row.opening.is_empty() and last.lines.is_empty() { response } else { [] })
    + (if not last.row.closing.is_empty() { response } else { [] })
}

spec fn all_lines(entries: [Entry]) -> [Int] { entries.map(it => it.line) }

spec fn typed_lines(entries: [Entry]) -> [Int] {
  entries.flat_map(it => if it.kind is :repeat { [] } else { [it.line] })
}

pub fn of(reading: Reading) -> Order {
  claim all_lines(result.entries) == as_sung(reading.outlines)

  // No typed line is lost, doubled or moved by the repeats around it.
  claim typed_lines(result.entries) == reading.outlines.flat_map(it => it.lines)

  var order = Order {}, response = List<Int>()
  for at, outline in reading.outlines {
    invariant response == last_response(reading.outlines[..at])
    invariant all_lines(order.entries) == as_sung(reading.outlines[..at])

    row = outline.row
    if row.is_blank() { order.end_stanza() }
    if outline.is_response() {
      response = outline.lines
      order.add_stanza(response, :response)
    } else if outline.lines.is_empty() {
      order.add_directions(row.directions_in(:opening))
      if not row.opening.is_empty() { order.add_repeat(response) }
      order.add_directions(row.directions_in(:body))
    } else {
      order.add_lines(outline.lines, :verse, order.is_after_break)
    }

    order.frame_last_lines(outline, reading.lines)
    if not row.closing.is_empty() { order.add_repeat(response) }
    order.add_directions(row.directions_in(:closing))
  }

  order
}

fn Order.add_repeat(edit self, response: [Int]) {
  if response.is_empty() {
    opens_stanza = not @open_at_heading()
    @below.push(Interlude { rubric: :no_response, opens_stanza })
  }

  @add_stanza(response, :repeat)
}

fn Order.add_stanza(edit self, lines: [Int], kind: Kind) {
  if not lines.is_empty() { @add_lines(lines, kind, not @open_at_heading()) }
  @end_stanza()
}

fn Order.add_lines(edit self, lines: [Int], kind: Kind, opens_stanza: Bool) {
  claim all_lines(@entries) == all_lines(old @entries) + lines
  claim typed_lines(@entries)
    == typed_lines(old @entries) + if kind is :repeat { [] } else { lines }

  for at, line in lines {
    above = replace(edit @below, [])
    @entries.push(Entry { line, kind, opens_stanza: opens_stanza and at == 0, above })
  }

  @parted = 0
  @is_after_break = false
}

// Puts a row's directions into its own lines, which have just been added.
fn Order.frame_last_lines(edit self, outline: Outline, lines: [Line]) {
  claim all_lines(@entries) == all_lines(old @entries)
  claim typed_lines(@entries) == typed_lines(old @entries)

  if outline.lines.is_empty() or outline.row.directions.is_empty() { return }
  frames = framing.frames(outline.row, outline.lines.flat_map(line => lines[line].words))
  var next = 0
  for at in @entries.size - outline.lines.size..@entries.size {
    for word in 0..lines[@entries[at].line].words.size {
      if frames[next] is some(frame) { @entries[at].frames[word] = frame }
      next += 1
    }
  }
}

fn Order.add_directions(edit self, directions: [Direction]) {
  texts = directions.map(it => it.text).filter(text => not text.is_empty())
  if texts.is_empty() { return }
  @below.push(Interlude { rubric: :directions(texts), opens_stanza: @is_after_break })
  @is_after_break = false
}

// Directions that come just before a cue go with it, so the stanza's gap goes above them. Returns
// false if there are none.
fn Order.open_at_heading(edit self) -> Bool {
  edit heading = @below.get(@parted) else return false
  heading.opens_stanza = true
  true
}

fn Order.end_stanza(edit self) {
  @parted = @below.size
  @is_after_break = true
}

pub fn Order.is_empty(self) -> Bool { @entries.is_empty() and @below.is_empty() }

pub fn Order.has_cue(self) -> Bool {
  @entries.any(it => it.kind is :response)
    or (@entries.flat_map(it => it.above) + @below).any(it => it.rubric is :no_response)
}

// Where on the sheet a typed line is, leaving out its repeats.
pub fn Order.position_of(self, line: Int) -> Int? {
  claim if result is some(at) {
    @entries[at].line == line and @entries[at].kind is not :repeat
  }

  claim (result is none) == not typed_lines(@entries).has(line)

  @entries.find_where(it => it.line == line and it.kind is not :repeat)
}
