// Plays the psalm, and says which syllable is being sung.
import ./correcting { syllable_id }
import ./desk
import ./organ
import ./shaping { Head }
import ./singing

var position: (Int, Int)? = none

pub live is_playing = play.running

pub fn syllable_in(line: Int) -> Int? {
  if @is_playing and @position is some((sung_line, at)) and sung_line == line { at } else { none }
}

pub fn play_psalm() { play(0, Int.max_value()) }

pub fn play_line(line: Int) { play(line, line) }

pub fn stop() { play.stop() }

// Lets a note be heard as it's moved.
pub fn sound(head: Head) {
  pitch = shaping.pitch_of(desk.tune, head) else return
  if not @is_playing { organ.play(desk.tune.frequency(pitch), 300ms) }
}

// Each line is read as it's reached, so a change that's made meanwhile is heard.
action play(first: Int, last: Int) {
  restart if running

  id = desk.open_id
  var line = first
  while line <= last {
    entry = desk.sheet_order.entries.get(line) else return
    sounds = singing.sounds(desk.pointed[entry.line], desk.tune)
    Window.scroll_into_view(syllable_id(line, 0))
    for it in sounds {
      @position = (line, it.at)
      organ.play(it.frequency, it.length)
      await sleep(it.length + it.rest)
      if desk.open_id != id { return }
    }

    line += 1
  }
}
