// What a click on a syllable does, and the dialog in which a word is divided.
import widgets/dialog
import ./desk
import ./reading/typed_words { Word }
import ./syllables { Spot, Syllable }

pub type Tool = stress | division

pub var tool = Tool.stress
var dividing: Spot? = none

pub fn take_up(chosen: Tool) { @tool = chosen }

// `line` is a position on the sheet, here and in `click`.
pub fn syllable_id(line: Int, at: Int) -> HtmlName { "syllable-{line}-{at}" }

pub fn click(syllable: Syllable, line: Int, at: Int) {
  match @tool {
    :stress => {
      desk.flip_stress(syllable)

      // A word is drawn afresh if it joins or leaves the ending, and would lose the focus.
      Window.focus(syllable_id(line, at))
    }
    :division => @dividing = syllable.spot
  }
}

pub view DivisionDialog() {
  spot = @dividing else return
  spoken = desk.spoken.get(spot.line) else return
  word = spoken.line.words.get(spot.word) else return
  parts = spoken.syllables.filter(it => it.spot == spot)

  <dialog.Dialog class="division" aria-label="Divide a word" on.close={@dividing = none}>
    <h2>"Divide “{word.letters.join("")}”"</h2>
    <p class="muted">
      "Click between two letters to part or join them. The word is divided the same way throughout this psalm."
    </p>
    <Letters word={word} starts={parts.map(it => it.from)}/>
    <p class="result" role="status">
      "{parts.size.with_noun("syllable", "syllables")}: {parts.map(it => it.text).join("-")}"
    </p>
    <footer>
      <button
        class="ghost"
        disabled={not desk.psalm.lyrics.divisions.has(word.key())}
        on.click={desk.divide(word.key(), none)}
      >
        "Use the estimate"
      </button>
      <button class="primary" on.click={@dividing = none}>"Done"</button>
    </footer>
  </dialog.Dialog>
}

view Letters(word: Word, starts: List<Int>) {
  fn toggle(at: Int) {
    toggled = if starts.has(at) { starts.filter(start => start != at) } else { starts + [at] }
    desk.divide(word.key(), toggled)
  }

  <div class="word-letters">
    for at, letter in word.letters key at {
      if at > 0 {
        <button
          class="plain gap"
          aria-label="Break after {word.letters[..at].join("")}"
          aria-pressed={starts.has(at)}
          on.click={toggle(at)}
        ></button>
      }
      <span>{letter}</span>
    }
  </div>
}

pub view CorrectionCount() {
  live count = desk.spoken.sum(line => line.corrected.count(is_corrected => is_corrected))

  if @count > 0 {
    <p class="corrections">
      <span>"{@count.with_noun("stress", "stresses")} corrected, shown in blue."</span>
      <button class="link" on.click={desk.forget_corrections()}>"Go back to the estimates"</button>
    </p>
  }
}
