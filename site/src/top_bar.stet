import icons { Icon }
import widgets/dialog
import widgets/menus
import ./desk
import ./player
import ./psalter { Psalm }
import ./undoing { HistoryButtons }

pub view TopBar(on.new_psalm) {
  <header class="top-bar">
    <h1><span class="initial" aria-hidden="true">"Ps"</span>"Psalms Marked for Chanting"</h1>
    <PsalmMenu on.new_psalm={on.new_psalm()}/>
    <HistoryButtons/>
    <ListenButton/>
    <button class="primary" on.click={Window.print()}><Icon name={icons.printer}/>"Print"</button>
  </header>
}

view ListenButton() {
  <button
    class="listen"
    disabled={desk.pointed.is_empty() and not player.is_playing}
    on.click={if player.is_playing { player.stop() } else { player.play_psalm() }}
  >
    if player.is_playing {
      <Icon name={icons.square}/>"Stop"
    } else {
      <Icon name={icons.play}/>"Listen"
    }
  </button>
}

view PsalmMenu(on.new_psalm) {
  <menus.Menu class="ghost">
    view label() { <Icon name={icons.book_open}/>"My psalms" }
    for id in desk.book.contents() {
      <menus.RadioItem checked={id == desk.open_id} on.click={desk.open(id)}>
        {desk.book.psalms.get(id)?.heading() else ""}
      </menus.RadioItem>
    }
    <hr/>
    <menus.MenuItem on.click={on.new_psalm()}><Icon name={icons.plus}/>"New psalm"</menus.MenuItem>
    <menus.MenuItem
      on.click={desk.add(Psalm { ..desk.psalm, title: "{desk.psalm.heading()} (copy)" })}
    >
      <Icon name={icons.copy_plus}/>"Make a copy"
    </menus.MenuItem>
    <menus.MenuItem on.click={delete_psalm()}>
      <Icon name={icons.trash_2}/>"Delete this psalm"
    </menus.MenuItem>
  </menus.Menu>
}

action delete_psalm() {
  skip if running

  id = desk.open_id
  question = "Delete “{desk.psalm.heading()}”?"
  detail = "Its words and corrections can’t be brought back."
  if await dialog.confirm(question, detail: detail, accept: "Delete", is_destructive: true) {
    desk.remove(id)
  }
}
