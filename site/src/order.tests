// Gives each line of the sheet, with "R:" before a response's and "r:" before a repeat's.
fn sung(text: Str) -> Text {
  reading = verses.read(text)
  shown = of(reading.outlines).entries.map(entry => {
    mark = match entry.kind {
      :verse => ""
      :response => "R:"
      :repeat => "r:"
    }

    "{mark}{reading.lines[entry.line].keys().join(" ")}"
  })

  shown.join("/")
}

test "a cue repeats the nearest response before it, after its own row's lines" {
  expect sung("R. a * b\nc * d R.\ne\n℟") == "R:a/R:b/c/d/r:a/r:b/e/r:a/r:b"
  expect sung("R. a\nR.\nR. b\nR.") == "R:a/r:a/R:b/r:b"
  expect sung("R. a\nR. b R.") == "R:a/R:b/r:b"
}

test "a cue with no words after it is a repeat, and one with no response before it sings nothing" {
  expect sung("R. a\nR. R.\nR. —\n2 R.") == "R:a/r:a/r:a/r:a/r:a"
  expect sung("R.\na R.\nR. b") == "a/R:b" and sung("") == ""
}

test "a cue is first or last in its row whatever directions are beside it, but not inside one" {
  expect sung([`{All}R.{Softly}a`, `b{x}R.{y}`, `{R.} c {R.}`, `{All} R.`].join("\n"))
    == "R:a/b/r:a/c/r:a"
}

// Gives all that the sheet shows, with "¶" for the gap above a stanza and "?" for an unanswered
// cue.
fn laid_out(typed: [Str]) -> Text {
  reading = verses.read(typed.join("\n"))
  order = of(reading.outlines)
  shown = order.entries.flat_map(
    entry => entry.above.map(written)
      + ["{gap(entry.opens_stanza)}{reading.lines[entry.line].keys().join(" ")}"]
  )
  (shown + order.below.map(written)).join("/")
}

fn written(interlude: Interlude) -> Text {
  gap(interlude.opens_stanza) + match interlude.rubric {
    :directions(texts) => "<{texts.join(",")}>"
    :no_response => "?"
  }
}

fn gap(opens_stanza: Bool) -> Text {
  if opens_stanza { "¶" } else { "" }
}

test "directions and unanswered cues stand between the lines, in the order that they were typed" {
  expect laid_out(["a R.", "b", "R. R."]) == "¶a/¶?/¶b/¶?/¶?"
  expect laid_out([`{x} {y}`, "a", `{z} 2`, `{}`, "b", `{w}`]) == "¶<x,y>/a/<z>/b/<w>"
  expect laid_out(["R. a", `{x} R. {y} R. {z}`]) == "¶a/¶<x>/a/¶<y>/a/¶<z>"
}

test "directions go with the stanza below them, unless a blank line comes between" {
  expect laid_out(["a", `{x}`, `{y}`, "R. b", `{z}`, "c", `{w}`, "R."])
    == "¶a/¶<x>/<y>/b/¶<z>/c/¶<w>/b"
  expect laid_out(["a", `{x}`, "", "R. b", "", `{y}`, "", "c"]) == "¶a/<x>/¶b/¶<y>/¶c"
}
