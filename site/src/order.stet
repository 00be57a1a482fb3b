// The order in which a psalm's lines are shown and sung. A repeat holds nothing but the index of a
// response's line, so it can't come to differ from it.
import ./framing { Frame }
import ./rows { Direction }
import ./verses { Line, Outline, Reading }

pub type Kind = verse | response | repeat

// What stands on a row of its own between the lines, and isn't sung.
pub type Rubric = directions(List<Text>) | no_response
pub data Interlude { rubric: Rubric, opens_stanza: Bool }

// One line of the sheet. `line` is its index among the lines that were typed. `frames` has the
// directions that were typed in it, by their words' indexes.
pub data Entry {
  line: Int,
  kind: Kind,
  opens_stanza: Bool,
  above: List<Interlude>,
  frames: Map<Int, Frame> = Map(),
}

pub type Order {
  pub readonly entries: List<Entry> = [],
  pub readonly below: List<Interlude> = [],

  // How many of `below` are parted from whatever comes next. The rest are its heading.
  parted: Int = 0,
  is_after_break: Bool = true,
}

pub fn of(reading: Reading) -> Order {
  var order = Order {}, response = List<Int>()
  for outline in reading.outlines {
    row = outline.row
    if row.is_blank() { order.end_stanza() }
    if outline.is_response() {
      response = outline.lines
      order.add_stanza(response, :response)
    } else if outline.lines.is_empty() {
      order.add_directions(row.directions_in(:opening))
      if not row.opening.is_empty() { order.add_repeat(response) }
      order.add_directions(row.directions_in(:body))
    } else {
      for line in outline.lines { order.add_line(line, :verse, order.is_after_break) }
    }

    order.frame_last_lines(outline, reading.lines)
    if not row.closing.is_empty() { order.add_repeat(response) }
    order.add_directions(row.directions_in(:closing))
  }

  order
}

fn Order.add_repeat(edit self, response: [Int]) {
  if response.is_empty() {
    opens_stanza = not @open_at_heading()
    @below.push(Interlude { rubric: :no_response, opens_stanza })
  }

  @add_stanza(response, :repeat)
}

fn Order.add_stanza(edit self, lines: [Int], kind: Kind) {
  for at, line in lines { @add_line(line, kind, at == 0 and not @open_at_heading()) }
  @end_stanza()
}

fn Order.add_line(edit self, line: Int, kind: Kind, opens_stanza: Bool) {
  @entries.push(Entry { line, kind, opens_stanza, above: replace(edit @below, []) })
  @parted = 0
  @is_after_break = false
}

// Puts a row's directions into its own lines, which have just been added.
fn Order.frame_last_lines(edit self, outline: Outline, lines: [Line]) {
  if outline.lines.is_empty() or outline.row.directions.is_empty() { return }
  frames = framing.frames(outline.row, outline.lines.flat_map(line => lines[line].words))
  var next = 0
  for at in @entries.size - outline.lines.size..@entries.size {
    for word in 0..lines[@entries[at].line].words.size {
      if frames[next] is some(frame) { @entries[at].frames[word] = frame }
      next += 1
    }
  }
}

fn Order.add_directions(edit self, directions: [Direction]) {
  texts = directions.map(it => it.text).filter(text => not text.is_empty())
  if texts.is_empty() { return }
  @below.push(Interlude { rubric: :directions(texts), opens_stanza: @is_after_break })
  @is_after_break = false
}

// Directions that come just before a cue go with it, so the stanza's gap goes above them. Returns
// false if there are none.
fn Order.open_at_heading(edit self) -> Bool {
  edit heading = @below.get(@parted) else return false
  heading.opens_stanza = true
  true
}

fn Order.end_stanza(edit self) {
  @parted = @below.size
  @is_after_break = true
}

pub fn Order.is_empty(self) -> Bool { @entries.is_empty() and @below.is_empty() }

pub fn Order.has_cue(self) -> Bool {
  @entries.any(it => it.kind is :response)
    or (@entries.flat_map(it => it.above) + @below).any(it => it.rubric is :no_response)
}

// Where on the sheet a typed line is, leaving out its repeats.
pub fn Order.position_of(self, line: Int) -> Int? {
  @entries.find_where(it => it.line == line and it.kind is not :repeat)
}
