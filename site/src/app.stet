import widgets/dialog
import widgets/shortcuts { Command }
import widgets/tabs
import widgets/tooltips
import ./correcting { CorrectionCount, DivisionDialog }
import ./desk
import ./psalter { Psalm }
import ./sheet { Sheet }
import ./sheet_tools { SheetTools }
import ./top_bar { TopBar }
import ./tune_editor { TuneEditor }
import ./tune_list { TuneList }
import ./words_panel { WordsPanel }

table Panel | label: Str {
  words     | "Words"
  tunes     | "Choose a tune"
  shape     | "Shape the tune"
}

type Shortcut = undo | redo

const commands = [
  Command { id: Shortcut.undo, label: "Undo", keys: "mod+z" },
  Command { id: Shortcut.redo, label: "Redo", keys: "mod+shift+z" },
]

var panel = Panel.words
var listener = shortcuts.Listener()

view Page() {
  <div class="app" on.keydown={press(event)}>
    <TopBar on.new_psalm={start_psalm()}/>
    <Side/>
    <main class="lectern" key={desk.open_id}><SheetTools/><Sheet/><CorrectionCount/></main>
    <DivisionDialog/>
    <dialog.ConfirmDialog/>
    <tooltips.Tooltips/>
  </div>
}

fn press(event: KeyEvent) {
  match @listener.press(event, commands) else return {
    :undo => desk.step_back()
    :redo => desk.step_forward()
  }
}

fn start_psalm() {
  desk.add(Psalm.blank())
  @panel = :words
  Window.focus("title")
}

view Side() {
  <aside class="side" aria-label="Words and tune">
    <tabs.Tabs
      id="panels"
      aria-label="What to change"
      items={Panel.all}
      selected={@panel}
      on.select={@panel = value}
    >
      view label(tab) { {tab.label} }
    </tabs.Tabs>
    <tabs.Panel id="panels" class="panel" key={(@panel, desk.open_id)}>
      match @panel {
        :words => <WordsPanel/>
        :tunes => <TuneList/>
        :shape => <TuneEditor/>
      }
    </tabs.Panel>
  </aside>
}
