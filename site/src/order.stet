// The order in which a psalm's lines are shown and sung. A repeat holds nothing but the index of a
// response's line, so it can't come to differ from it.
import ./verses { Outline }

pub type Kind = verse | response | repeat

// One line of the sheet. `line` is its index among the lines that were typed.
pub data Entry { line: Int, kind: Kind }

pub data Order { entries: List<Entry> = [] }

pub fn of(outlines: [Outline]) -> Order {
  var order = Order {}, response = List<Int>()
  for outline in outlines {
    kind: Kind = if outline.is_response() { :response } else { :verse }
    for line in outline.lines { order.entries.push(Entry { line, kind }) }
    if outline.is_response() { response = outline.lines }
    for _ in 0..outline.repeats() {
      for line in response { order.entries.push(Entry { line, kind: :repeat }) }
    }
  }

  order
}

// Where on the sheet a typed line is, leaving out its repeats.
pub fn Order.position_of(self, line: Int) -> Int? {
  @entries.find_where(it => it.line == line and it.kind is not :repeat)
}
