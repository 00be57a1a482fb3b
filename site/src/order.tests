import ./short_rows { short_rows }

// Gives each line of the sheet, with "R:" before a response's and "r:" before a repeat's.
fn sung(text: Str) -> Text {
  reading = verses.read(text)
  shown = of(reading).entries.map(entry => {
    mark = match entry.kind {
      :verse => ""
      :response => "R:"
      :repeat => "r:"
    }

    "{mark}{reading.lines[entry.line].keys().join(" ")}"
  })

  shown.join("/")
}

test "a cue repeats the nearest response before it, after its own row's lines" {
  expect sung("R. a * b\nc * d R.\ne\n℟") == "R:a/R:b/c/d/r:a/r:b/e/r:a/r:b"
  expect sung("R. a\nR.\nR. b\nR.") == "R:a/r:a/R:b/r:b"
  expect sung("R. a\nR. b R.") == "R:a/R:b/r:b"
}

test "a cue with no words after it is a repeat, and one with no response before it sings nothing" {
  expect sung("R. a\nR. R.\nR. —\n2 R.") == "R:a/r:a/r:a/r:a/r:a"
  expect sung("R.\na R.\nR. b") == "a/R:b" and sung("") == ""
}

test "a cue is first or last in its row whatever directions are beside it, but not inside one" {
  expect sung([`{All}R.{Softly}a`, `b{x}R.{y}`, `{R.} c {R.}`, `{All} R.`].join("\n"))
    == "R:a/b/r:a/c/r:a"
}

// Gives all that the sheet shows, with "¶" for the gap above a stanza and "?" for an unanswered
// cue.
fn laid_out(typed: [Str]) -> Text {
  reading = verses.read(typed.join("\n"))
  order = of(reading)
  shown = order.entries.flat_map(
    entry => entry.above.map(written)
      + ["{gap(entry.opens_stanza)}{reading.lines[entry.line].keys().join(" ")}"]
  )
  (shown + order.below.map(written)).join("/")
}

fn written(interlude: Interlude) -> Text {
  gap(interlude.opens_stanza) + match interlude.rubric {
    :directions(texts) => "<{texts.join(",")}>"
    :no_response => "?"
  }
}

fn gap(opens_stanza: Bool) -> Text {
  if opens_stanza { "¶" } else { "" }
}

test "directions and unanswered cues stand between the lines, in the order that they were typed" {
  expect laid_out(["a R.", "b", "R. R."]) == "¶a/¶?/¶b/¶?/¶?"
  expect laid_out([`{x} {y}`, "a", `{z} 2`, `{}`, "b", `{w}`]) == "¶<x,y>/a/<z>/b/<w>"
  expect laid_out(["R. a", `{x} R. {y} R. {z}`]) == "¶a/¶<x>/a/¶<y>/a/¶<z>"
}

test "directions go with the stanza below them, unless a blank line comes between" {
  expect laid_out(["a", `{x}`, `{y}`, "R. b", `{z}`, "c", `{w}`, "R."])
    == "¶a/¶<x>/<y>/b/¶<z>/c/¶<w>/b"
  expect laid_out(["a", `{x}`, "", "R. b", "", `{y}`, "", "c"]) == "¶a/<x>/¶b/¶<y>/¶c"
}

// Gives each line as it's shown, with its directions in braces, and with any sign that was typed.
fn with_directions(text: Str) -> List<Text> {
  reading = verses.read(text)
  of(reading).entries.map(entry => {
    line = reading.lines[entry.line]
    var shown = ""
    for at, word in line.words {
      frame = entry.frames.get(at) else Frame { before: word.before, after: word.after }
      sign = if at == line.words.size - 1 { line.part.sign } else { "" }
      shown.add("{asides(frame.lead)}{frame.before}{word.letters.join("")}{frame.after}")
      shown.add("{asides(frame.trail)}{sign}{asides(frame.past_sign)}")
    }

    shown.replace(" ", "")
  })
}

fn asides(found: [framing.Aside]) -> Text {
  found
    .map(it => match it {
      :direction(text) => "\{{text}}"
      :marks(text) => text
    })
    .join("")
}

test "a direction keeps its place among the words, the punctuation and the signs" {
  expect with_directions(`{w} 1. {x} “{y}a {z} — {w} b {x}.{y}`) == [`{w}{x}“{y}a{z}—{w}b{x}.{y}`]
  expect with_directions(`a, {w} † {x} b *{y}`) == [`a,{w}†`, `{x}b*{y}`]
  expect with_directions(`a * {x} ; {y} “b`) == ["a;*", `{x}{y}“b`]
  expect with_directions(`1 1 {x} 1 {} a {y} a`) == [`1{x}1a{y}a`]
}

test "a response's directions aren't in its repeats" {
  expect with_directions(`{x} R. {y} a {z}. {w} R. {v}`) == [`{x}{y}a{z}.{w}`, "a."]
}

test "any short row shows each direction once, and apart from its signs reads as it was typed" {
  set_time_limit(120s)
  keys: List<Str> = ["a", " ", "†", "“", `{x}`, "\u{e33}"]
  for picks in short_rows(keys, 6) {
    (row, shown) = (picks.join(""), with_directions(picks.join("")).join("").replace("†", ""))
    if shown.is_empty() { continue }
    bare = row.replace(" ", "").replace("†", "")
    expect shown.count(`{x}`) == row.count(`{x}`)
      and shown.replace(`{x}`, "") == bare.replace(`{x}`, "")

    // Punctuation after a sign goes back to its word, and a Thai vowel clings to a space.
    if not picks.has("†") and not picks.has("\u{e33}") { expect shown == bare }
  }
}
