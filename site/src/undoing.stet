// Undo and Redo by key. A field has a history of its own, which knows nothing of the page's and can
// double the words, so it's never left to act.
import browser
import widgets/shortcuts { Command }
import ./desk
import ./edits

type Way = undo | redo

const commands = [
  Command { id: Way.undo, label: "Undo", keys: "mod+z" },
  Command { id: Way.redo, label: "Redo", keys: "mod+shift+z" },
  Command { id: Way.redo, label: "Redo", keys: "mod+y" },
]

var listener = shortcuts.Listener()

pub fn press(event: KeyEvent) {
  way = @listener.press(KeyEvent { ..event, in_text_field: false }, commands) else return
  retrace(way, event.handle)
}

// The browser's menus have Undo and Redo too.
pub fn intercept(event: TextEvent) {
  if event.input_type is not "historyUndo" | "historyRedo" { return }
  event.prevent_default()
  retrace(if event.input_type == "historyUndo" { :undo } else { :redo }, event.handle)
}

fn retrace(way: Way, event: EventHandle) {
  earlier = copy desk.psalm
  after_cursor = match way {
    :undo => desk.step_back()
    :redo => desk.step_forward()
  }

  for (id, was, now) in [
    ("title", earlier.title, desk.psalm.title),
    ("words", earlier.lyrics.text, desk.psalm.lyrics.text),
    ("tune-name", earlier.tune.name, desk.tune.name),
  ] {
    if was != now {
      Window.place_caret(id, edits.up_to_change(was, now, after_cursor))
    }
  }

  if earlier.lyrics.text != desk.psalm.lyrics.text
      and browser.event_of(event)?.target?.as<HTMLTextAreaElement>() is some(box) {
    scroll_to_cursor(box)
  }
}

// A box scrolls to its cursor as it takes the focus. By the next frame, the cursor has been placed.
action scroll_to_cursor(box: HTMLTextAreaElement) {
  restart if running

  _ = await Window.next_frame()
  if not box.matches(":focus") { return }
  box.blur()
  box.focus()
}
