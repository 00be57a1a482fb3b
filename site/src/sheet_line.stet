// One line of the sheet, in which each syllable is a button that flips its stress.
import icons { Icon }
import widgets/list_keys
import ./correcting
import ./desk
import ./player
import ./pointing { Move, Pointed }
import ./settings
import ./staff { Clef, Notes }

pub view SheetLine(pointed: Pointed, index: Int) {
  // The Tab key stops once in a line, and the arrows move along it.
  var cursor = 0
  live tab_stop = min(@cursor, pointed.sung.size - 1)
  live being_sung = player.syllable_in(index)

  fn move_cursor(event: KeyEvent) {
    move = list_keys.move_for(event.key, :row) else return
    @cursor = list_keys.item_after(move, @tab_stop, pointed.sung.size, :stop, _ => true) else return
    event.prevent_default()
    Window.focus("syllable-{index}-{@cursor}")
  }

  line = pointed.spoken.line

  <div
    class="line {line.part.name}"
    class.opens-stanza={line.opens_stanza}
    class.with-notes={settings.layout is :notes}
    class.too-short={pointed.is_too_short}
  >
    <span class="verse-number">{line.number}</span>
    <div class="words" role="toolbar" aria-label="Line {index + 1}" on.keydown={move_cursor(event)}>
      for word, positions in pointed.spoken.by_word() key word {
        <span class="word" class.spaced={line.words[word].after.ends_with(" ")}>
          if word == 0 and settings.layout is :notes {
            <Clef has_b_flat={desk.tune.has_b_flat}/>
          }
          for at in positions {
            <SyllableButton
              pointed={pointed}
              at={at}
              class.sounding={@being_sung == at}
              id="syllable-{index}-{at}"
              tabindex={if at == @tab_stop { 0 } else { -1 }}
              on.focus={@cursor = at}
            />
          }
          if word == line.words.size - 1 and line.part is not :second_half {
            <span class="sign">{line.part.sign}</span>
          }
        </span>
      }
    </div>
    <button
      class="ghost icon small hear"
      aria-label="Listen to line {index + 1}"
      on.click={player.play_line(index)}
    >
      <Icon name={icons.volume_2}/>
    </button>
    if pointed.is_too_short {
      <p class="flag">{pointing.shortfall(pointed.spoken, desk.tune.phrase(line.part).shape())}</p>
    }
  </div>
}

view SyllableButton(pointed: Pointed, at: Int, ...button) {
  syllable = pointed.spoken.syllables.get(at) else return
  word = pointed.spoken.line.words[syllable.spot.word]
  ends_word = syllable.to == word.letters.size
  <button
    class="plain syllable {pointed.sung[at].role.name}"
    class.turn={pointed.turn == at}
    class.corrected={pointed.spoken.corrected[at]}
    class.continues={not ends_word}
    aria-pressed={pointed.spoken.stresses[at]}
    on.click={correcting.click(syllable)}
    ...
  >
    match settings.layout {
      :marks => <Arrows moves={pointed.moves(at)}/>
      :notes => <Notes pitches={pointed.sung[at].pitches} role={pointed.sung[at].role}/>
    }
    <span class="text">
      if syllable.from == 0 { {word.before} }
      <span class="letters">{syllable.text}</span>
      if ends_word { {word.after.trim()} }
    </span>
  </button>
}

view Arrows(moves: [Move]) {
  <span class="arrows" aria-hidden="true">
    for i, move in moves key i {
      <svg viewBox="0 0 10 10" data-move={move.name}>
        <path d={if move is :up { "M1 9L9 1M3.5 1H9V6.5" } else { "M1 1L9 9M3.5 9H9V3.5" }}/>
      </svg>
    }
  </span>
}
