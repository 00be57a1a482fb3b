// Describes a tune by its reciting, lead-in and accented notes.
import icons { Icon }
import ./desk
import ./fitting { max_accents, max_lead_ins }
import ./note_slider { NoteSlider, move_note, note_id }
import ./shaping { Half, Head }
import ./staff { Clef }
import ./tune { top_pitch }

pub view TuneEditor() {
  <div class="editor">
    <div class="naming">
      <label>
        "Name of the tune"
        <input id="tune-name" value={desk.tune.name} on.input={desk.rename_tune(value)}/>
      </label>
      <label class="flat">
        <input
          type="checkbox"
          checked={desk.tune.has_b_flat}
          on.change={desk.shape(:set_b_flat(checked))}
        />
        "B flat"
      </label>
    </div>
    for half in Half.all { <HalfEditor half={half}/> }
    <p class="muted help">
      "Drag a note up or down, or use the arrow keys: left and right pick a note, and up and down move it. Each accent falls on a stressed syllable, and any weak syllables after it share the next note."
    </p>
  </div>
}

view HalfEditor(half: Half) {
  var picked = Head { half, note: 0 }
  live phrase = shaping.phrase_of(desk.tune, half)
  live heads = shaping.heads(desk.tune, half)

  // The note that was picked may since have been removed.
  live current = if @heads.has(@picked) {
    @picked
  } else {
    Head { half, note: min(@picked.note, @phrase.shape().last_note()) }
  }

  // The Tab key stops only at the picked note, so it stays picked on the way to its buttons.
  fn pick_beside(step: Int) {
    at = @heads.find(@current) else panic("the current head is one of them")
    Window.focus(note_id(@heads.get(at + step) else return))
  }

  <section aria-label={half.label} class="half {half.name}">
    <header>
      <h3>{half.label}</h3>
      <NoteButtons head={@current}/>
    </header>
    <div
      class="score"
      role="toolbar"
      aria-label="Notes, {half.name} half"
      on.keydown.left.prevent={pick_beside(-1)}
      on.keydown.right.prevent={pick_beside(1)}
    >
      <Clef has_b_flat={desk.tune.has_b_flat}/>
      for head in @heads key (head.note, head.is_slur) {
        <NoteSlider head={head} is_current={head == @current} on.pick={@picked = head}/>
      }
    </div>
    <div class="counts">
      <Stepper
        label="Lead-in notes"
        half={half}
        count={@phrase.lead_ins.size}
        least={0}
        most={max_lead_ins}
        on.fewer={desk.shape(:remove_lead_in(half))}
        on.more={desk.shape(:add_lead_in(half))}
      />
      <Stepper
        label="Accents"
        half={half}
        count={@phrase.accents.size}
        least={1}
        most={max_accents}
        on.fewer={desk.shape(:remove_accent(half))}
        on.more={desk.shape(:add_accent(half))}
      />
    </div>
  </section>
}

view NoteButtons(head: Head) {
  pitch = shaping.pitch_of(desk.tune, head) else return
  has_slur = shaping.pitch_of(desk.tune, Head { ..head, is_slur: true }) is not none

  <button
    class="small icon"
    aria-label="Lower the note, {head.half.name} half"
    data-tip="Lower the note"
    disabled={pitch == 0}
    on.click={move_note(head, pitch - 1)}
  >
    <Icon name={icons.arrow_down}/>
  </button>
  <button
    class="small icon"
    aria-label="Raise the note, {head.half.name} half"
    data-tip="Raise the note"
    disabled={pitch == top_pitch}
    on.click={move_note(head, pitch + 1)}
  >
    <Icon name={icons.arrow_up}/>
  </button>
  <button
    class="small"
    aria-label="Slur, {head.half.name} half"
    data-tip="Sing two pitches to one syllable"
    aria-pressed={has_slur}
    disabled={head.note == 0}
    on.click={desk.shape(:toggle_slur(head))}
  >
    "Slur"
  </button>
}

view Stepper(label: Str, half: Half, count: Int, least: Int, most: Int, on.fewer, on.more) {
  what = "{label.lower_ascii()}, {half.name} half"

  <div class="stepper">
    <span>{label}</span>
    <button
      class="small icon"
      aria-label="Fewer {what}"
      disabled={count <= least}
      on.click={on.fewer()}
    >
      <Icon name={icons.minus}/>
    </button>
    <output>"{count}"</output>
    <button
      class="small icon"
      aria-label="More {what}"
      disabled={count >= most}
      on.click={on.more()}
    >
      <Icon name={icons.plus}/>
    </button>
  </div>
}
