import ./desk

pub view WordsPanel() {
  <div class="words-panel">
    <label>
      "Title"
      <input
        id="title"
        placeholder="Psalm 130"
        value={desk.psalm.title}
        on.input={desk.retitle(value)}
      />
    </label>
    <label class="text">
      "Words of the psalm"
      <textarea
        id="words"
        spellcheck="false"
        placeholder="One half of a verse on each line"
        value={desk.psalm.lyrics.text}
        on.input={desk.retype(value, event)}
      ></textarea>
    </label>
    <details>
      <summary>"How the lines are read"</summary>
      <ul>
        <li>
          "Lines go in pairs, one for each half of the tune. A blank line starts a new stanza."
        </li>
        <li>
          "A verse number starts the pairs again, except after a typed sign. A verse of one line joins the next, or at the stanza’s end the one before."
        </li>
        <li>"A verse with an odd line ends in a group of three, whose first line dips at a †."</li>
        <li>"To choose for yourself, end a first half with * and a dipping line with † or +."</li>
        <li>
          "A colon that stands alone is read as a *, as in the Prayer Book’s “my shepherd : therefore”. It needs a space before it, and a space or the row’s end after it. It always parts the line, so one that’s meant as punctuation should touch its word, or come straight after a direction, as in “Lord \{Selah}:”."
        </li>
        <li>"Punctuation after a sign is printed before it, unless it touches the next word."</li>
        <li>
          "Digits that start a line are its verse number, and aren’t sung, even in “40 years long”. Any other digit, or an &, is flagged until you spell it out or remove it."
        </li>
        <li>
          "A small letter from a to e is part of the number, as in “1b be glad”, if a space, a full stop or the row’s end follows it. So type a space in “1 a fire”."
        </li>
        <li>
          "Start a row with R., ℟ or (R.) and a space to make it a response. It’s just that one row, so part it with * or † if it’s long."
        </li>
        <li>
          "The same cue on a row of its own, or at a row’s end after a space, repeats the nearest response above. A click on any copy corrects them all."
        </li>
        <li>
          "Put a direction in braces, like \{Cantor} or \{Selah}. It’s printed in small red type where you typed it, and isn’t sung or repeated."
        </li>
        <li>"Write crownèd to sound an e, heav’n to drop one, and presént to place a stress."</li>
        <li>
          "A word typed in as many hyphenated parts as it has syllables, like sal-va-tion, has a note for each, and that word’s stresses. That goes for well-tuned too, so check it. Other hyphenated words are read a part at a time."
        </li>
        <li>
          "An ’s has a note of its own in words like prince’s and church’s. Join it by hand in one like Enoch’s."
        </li>
        <li>
          "A correction stays with its word as you edit beside it, and comes back if you put the word back between the same neighbors. Words that replace it take it only if they have the same word, with the same word beside it."
        </li>
        <li>"Ctrl+Z and Ctrl+Shift+Z do just what the Undo and Redo buttons do."</li>
      </ul>
    </details>
  </div>
}
