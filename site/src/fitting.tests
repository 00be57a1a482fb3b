// Takes a rhythm such as "./.", in which a slash is a stress, and gives each syllable's notes.
fn fitted(rhythm: Str, lead_ins: LeadInCount, accents: AccentCount) -> Text {
  spans = fit(rhythm.bytes.map(mark => mark == '/'), Shape { lead_ins, accents })
  spans.map(it => if it.first == it.last { "{it.first}" } else { "{it.first}+{it.last}" }).join(" ")
}

test "lead-in notes take the syllables just before the last stress, stressed or not" {
  expect fitted("./../.", 0, 1) == "0 0 0 0 1 2"
  expect fitted("././.", 2, 1) == "0 1 2 3 4"
}

test "weak syllables after an accent share its following note" {
  expect fitted("./.../..", 0, 2) == "0 1 2 2 2 3 4 4"
}

test "an accent with no weak syllable after it carries its following note" {
  expect fitted("../", 1, 1) == "0 1 2+3"
  expect fitted(".//.", 0, 2) == "0 1+2 3 4"
}

test "a line that's too short begins partway through the ending" {
  expect fitted("./.", 3, 1) == "3 4 5"
  expect fitted("../.", 0, 2) == "2 2 3 4"
  expect fitted("..", 1, 1) == "3 3"
  expect fitted("", 1, 1) == ""
}

test "a line that holds just the ending isn't too short" {
  shape = Shape { lead_ins: 2, accents: 1 }
  expect not shape.is_too_long_for([false, false, true])
  expect shape.is_too_long_for([false, true, false])
  expect shape.is_too_long_for([true])
}

test "the accents are the line's last stresses" (stresses: List<Bool>, shape: Shape) {
  spans = fit(stresses, shape)
  var accented = List<Int>(), stressed = List<Int>()
  for i, span in spans {
    if shape.role(span.first) is :accent { accented.push(i) }
    if stresses[i] { stressed.push(i) }
  }

  expect accented == stressed[max(stressed.size - shape.accents, 0)..]
}
