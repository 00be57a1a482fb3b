// One note head of the tune editor, which is moved by dragging or by the up and down keys.
import ./desk
import ./fitting { Role }
import ./player
import ./shaping { Head }
import ./staff { Notes, RecitingNote }
import ./tune { top_pitch }

// About one step of the editor's staff.
const pixels_per_step = 7.0

table caption(role: Role) -> Str {
  :reciting  => "recite"
  :lead_in   => "lead-in"
  :accent    => "accent"
  :following => "after"
}

// Where a drag began. Pitches are counted from there, so that a click alone moves nothing.
data Grip { y: F64, pitch: Int }

pub fn note_id(head: Head) -> HtmlName { "note-{head.half.name}-{head.note}-{Int(head.is_slur)}" }

pub fn move_note(head: Head, to: Int) {
  before = shaping.pitch_of(desk.tune, head)
  desk.shape(:move(head, to))
  if shaping.pitch_of(desk.tune, head) != before { player.sound(head) }
}

pub view NoteSlider(head: Head, is_current: Bool, on.pick) {
  var grip: Grip? = none
  live pitch = shaping.pitch_of(desk.tune, head) else 0
  live role = shaping.phrase_of(desk.tune, head.half).shape().role(head.note)
  live what = if head.is_slur { "slur" } else { caption(@role) }

  fn drag(event: PointerEvent) {
    from = @grip else return
    steps =
      ((from.y - event.client_y) / pixels_per_step).round().to_int_clamped(-top_pitch, top_pitch)
    move_note(head, from.pitch + steps)
  }

  fn press(event: KeyEvent) {
    to = match event.key {
      "ArrowUp" => @pitch + 1
      "ArrowDown" => @pitch - 1
      "Home" => 0
      "End" => top_pitch
      else => return
    }

    event.prevent_default()
    move_note(head, to)
  }

  <div
    id={note_id(head)}
    class="note {@role.name}"
    class.current={is_current}
    role="slider"
    tabindex={if is_current { 0 } else { -1 }}
    aria-label="{head.half.label}, note {head.note + 1}, {@what}"
    aria-orientation="vertical"
    aria-valuemin="0"
    aria-valuemax={top_pitch}
    aria-valuenow={@pitch}
    aria-valuetext={desk.tune.pitch_name(@pitch)}
    on.focus={on.pick()}
    on.keydown={press(event)}
    on.pointerdown={
      on.pick()
      if event.button == 0 { @grip = Grip { y: event.client_y, pitch: @pitch } }
    }
    on.pointermove={drag(event)}
    on.pointerup={@grip = none}
    on.pointercancel={@grip = none}
  >
    if @role is :reciting {
      <RecitingNote pitch={@pitch}/>
    } else {
      <Notes pitches={[@pitch]} role={if head.is_slur { Role.following } else { @role }}/>
    }
    <b class="pitch">{desk.tune.pitch_name(@pitch)}</b>
    <small>{@what}</small>
  </div>
}
