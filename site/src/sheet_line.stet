// One line of the sheet, in which each syllable is a button that flips its stress.
import icons { Icon }
import widgets/list_keys
import ./correcting { syllable_id }
import ./desk
import ./framing { Aside, Frame }
import ./order { Entry, Interlude }
import ./player
import ./pointing { Move, Pointed }
import ./settings
import ./staff { BlankStaff, Clef, Notes }

// `index` is its position on the sheet, which tells one copy of a response from another.
pub view SheetLine(pointed: Pointed, entry: Entry, index: Int) {
  // The Tab key stops once in a line, and the arrows move along it.
  var cursor = 0
  live tab_stop = min(@cursor, pointed.sung.size - 1)
  live words = pointed.spoken.by_word()
  live ending_start = pointed.spoken.syllables[pointed.turn else 0].spot.word

  fn move_cursor(event: KeyEvent) {
    move = list_keys.move_for(event.key, :row) else return
    @cursor = list_keys.item_after(move, @tab_stop, pointed.sung.size, :stop, _ => true) else return
    event.prevent_default()
    Window.focus(syllable_id(index, @cursor))
  }

  line = pointed.spoken.line
  is_response = entry.kind is not :verse

  <div
    class="line {line.part.name}"
    class.opens-stanza={entry.opens_stanza}
    class.response={is_response}
    class.with-notes={settings.layout is :notes}
    class.too-short={pointed.is_too_short()}
  >
    if is_response and line.opens_stanza {
      <span class="cue">"R."</span>
    } else {
      <span class="verse-number">{line.number}</span>
    }
    <div class="words" role="toolbar" aria-label="Line {index + 1}" on.keydown={move_cursor(event)}>
      for word in 0..@ending_start {
        <SheetWord
          pointed={pointed}
          index={index}
          positions={@words[word]}
          frame={entry.frames.get(word)}
          tab_stop={@tab_stop}
          on.reach={@cursor = value}
        />
      }

      // If the line has to wrap, its ending stays in one piece.
      <span class="ending">
        for word in @ending_start..@words.size {
          <SheetWord
            pointed={pointed}
            index={index}
            positions={@words[word]}
            frame={entry.frames.get(word)}
            tab_stop={@tab_stop}
            on.reach={@cursor = value}
          />
        }
      </span>
    </div>
    <button
      class="ghost icon small hear"
      aria-label="Listen to line {index + 1}"
      on.click={player.play_line(index)}
    >
      <Icon name={icons.volume_2}/>
    </button>
    if pointed.shortfall is some(shortfall) { <p class="flag">{shortfall.sentence()}</p> }
    if line.needs_spelling_out() {
      <p class="flag">"Spell out or remove the digits or & in this line."</p>
    }
  </div>
}

pub view Interludes(interludes: [Interlude]) {
  for i, interlude in interludes key i {
    <div class="interlude" class.opens-stanza={interlude.opens_stanza}>
      match interlude.rubric {
        :directions(texts) => <p class="directions">
          for at, text in texts key at { <span class="direction">{text}</span> }
        </p>
        :no_response => {
          <span class="cue">"R."</span>
          <p class="flag">"There is no response above to repeat."</p>
        }
      }
    </div>
  }
}

view SheetWord(
  pointed: Pointed,
  index: Int,
  positions: [Int],
  frame: read Frame?,
  tab_stop: Int,
  on.reach: Int,
) {
  line = pointed.spoken.line
  spot = pointed.spoken.syllables[positions[0]].spot

  <span class="word" class.spaced={line.words[spot.word].after.ends_with(" ")}>
    if spot.word == 0 and settings.layout is :notes { <Clef has_b_flat={desk.tune.has_b_flat}/> }
    if frame is some(it) { <Asides asides={it.lead} is_ahead={true}/> }
    for at in positions {
      <SyllableButton
        pointed={pointed}
        index={index}
        at={at}
        frame={frame}
        tabindex={if at == tab_stop { 0 } else { -1 }}
        on.focus={on.reach(at)}
      />
    }
    if frame is some(it) { <Asides asides={it.trail}/> }
    if spot.word == line.words.size - 1 and line.part is not :second_half {
      <span class="sign">{line.part.sign}</span>
    }
    if frame is some(it) { <Asides asides={it.past_sign} has_staff={false}/> }
  </span>
}

// Directions, and any punctuation that they part from its word. They're outside every button.
view Asides(asides: [Aside], is_ahead: Bool = false, has_staff: Bool = true) {
  for i, aside in asides key i {
    <span class="aside" class.ahead={is_ahead}>
      if has_staff and settings.layout is :notes { <BlankStaff/> }
      <span class="text">
        match aside {
          :direction(text) => <span class="direction">{text}</span>
          :marks(text) => "{text}"
        }
      </span>
    </span>
  }
}

view SyllableButton(pointed: Pointed, index: Int, at: Int, frame: read Frame?, ...button) {
  syllable = pointed.spoken.syllables.get(at) else return
  word = pointed.spoken.line.words[syllable.spot.word]
  ends_word = syllable.to == word.letters.size
  <button
    id={syllable_id(index, at)}
    class="plain syllable {pointed.sung[at].role.name}"
    class.turn={pointed.turn == at}
    class.sounding={player.syllable_in(index) == at}
    class.corrected={pointed.spoken.corrected[at]}
    class.continues={not ends_word}
    aria-pressed={pointed.spoken.stresses[at]}
    on.click={correcting.click(syllable, index, at)}
    ...
  >
    match settings.layout {
      :marks => <Arrows moves={pointed.moves(at)}/>
      :notes => <Notes pitches={pointed.sung[at].pitches} role={pointed.sung[at].role}/>
    }
    <span class="text">
      if syllable.from == 0 { {frame?.before else word.before} }
      <span class="letters">{syllable.text}</span>
      if ends_word { {(frame?.after else word.after).trim_end()} }
    </span>
  </button>
}

view Arrows(moves: [Move]) {
  <span class="arrows" aria-hidden="true">
    for i, move in moves key i {
      <svg viewBox="0 0 10 10" data-move={move.name}>
        <path d={if move is :up { "M1 9L9 1M3.5 1H9V6.5" } else { "M1 1L9 9M3.5 9H9V3.5" }}/>
      </svg>
    }
  </span>
}
