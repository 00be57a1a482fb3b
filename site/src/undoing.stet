// Undo and Redo, by button, by key or from the browser's menus. A field has a history of its own,
// which knows nothing of the page's and can double the words, so it's never left to act.
import browser
import icons { Icon }
import widgets/shortcuts { Command }
import ./desk
import ./edits
import ./history { Way }
import ./psalter { Psalm }

pub view HistoryButtons() {
  <button
    class="ghost icon"
    aria-label="Undo"
    data-tip="Undo"
    disabled={not history.can_undo}
    on.click={retrace(:undo)}
  >
    <Icon name={icons.undo_2}/>
  </button>
  <button
    class="ghost icon"
    aria-label="Redo"
    data-tip="Redo"
    disabled={not history.can_redo}
    on.click={retrace(:redo)}
  >
    <Icon name={icons.redo_2}/>
  </button>
}

const commands = [
  Command { id: Way.undo, label: "Undo", keys: "mod+z" },
  Command { id: Way.redo, label: "Redo", keys: "mod+shift+z" },
  Command { id: Way.redo, label: "Redo", keys: "mod+y" },
]

var listener = shortcuts.Listener()

pub fn press(event: KeyEvent) {
  way = @listener.press(KeyEvent { ..event, in_text_field: false }, commands) else return
  retrace(way, event: event.handle)
}

// The browser's menus have Undo and Redo too.
pub fn intercept(event: TextEvent) {
  if event.input_type is not "historyUndo" | "historyRedo" { return }
  event.prevent_default()
  retrace(if event.input_type == "historyUndo" { :undo } else { :redo }, event: event.handle)
}

// Every Undo and Redo comes through here. A key or a menu may be used in a field, so it also brings
// the cursor to what changed. A button has the focus itself, and leaves the cursors alone.
fn retrace(way: Way, event: EventHandle? = none) {
  earlier = copy desk.psalm
  step = history.take_step(way, earlier) else return
  desk.restore(step.psalm)
  handle = event else return
  place_cursors(earlier, desk.psalm, step.after_cursor)
  if earlier.lyrics.text != desk.psalm.lyrics.text
      and browser.event_of(handle)?.target?.as<HTMLTextAreaElement>() is some(box) {
    scroll_to_cursor(box)
  }
}

// `after_cursor` only chooses among places where the same change could have been made, as in a
// refrain. It's kept for the words alone. The title and the tune's name borrow it, since any count
// picks one of those places, and they seldom have more than one.
fn place_cursors(earlier: Psalm, later: Psalm, after_cursor: Size) {
  for (id, was, now) in [
    ("title", earlier.title, later.title),
    ("words", earlier.lyrics.text, later.lyrics.text),
    ("tune-name", earlier.tune.name, later.tune.name),
  ] {
    if was != now {
      Window.place_caret(id, edits.up_to_change(was, now, after_cursor))
    }
  }
}

// A box scrolls to its cursor as it takes the focus. By the next frame, the cursor has been placed.
action scroll_to_cursor(box: HTMLTextAreaElement) {
  restart if running

  _ = await Window.next_frame()
  if not box.matches(":focus") { return }
  box.blur()
  box.focus()
}
