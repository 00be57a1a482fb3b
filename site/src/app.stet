import widgets/dialog
import widgets/tabs
import widgets/tooltips
import ./correcting { CorrectionCount, DivisionDialog }
import ./desk
import ./psalter { Psalm, Psalter }
import ./settings
import ./sheet { Sheet }
import ./sheet_tools { SheetTools }
import ./top_bar { TopBar }
import ./tune_editor { TuneEditor }
import ./tune_list { TuneList }
import ./undoing
import ./words_panel { WordsPanel }
import ./sheet_line

// Changing the tune never changes the words or loses a correction. Psalter proves that only three
// of its methods can do either, and no control that changes a tune can reach any of the three.
claim never uses Psalter.retune except [TuneList, TuneEditor]

claim never uses Psalter.set_lyrics except [
  WordsPanel,
  sheet_line.SyllableButton,
  DivisionDialog,
  CorrectionCount,
]

claim never uses Psalter.restore except [undoing.retrace]
claim never uses Psalter.remove except [top_bar.delete_psalm]

// Nothing else is saved, and no control can start the psalter afresh.
claim never uses Psalter.new except [desk.saved]

claim never uses Storage.set except [
  desk.add,
  desk.remove,
  desk.retitle,
  desk.change_lyrics,
  desk.retune,
  desk.restore,
  desk.discard_tune,
  desk.open,
  settings.set_layout,
  settings.set_size,
]

table Panel | label: Str {
  words     | "Words"
  tunes     | "Choose a tune"
  shape     | "Shape the tune"
}

var panel = Panel.words

view Page() {
  <div class="app" on.keydown={undoing.press(event)} on.beforeinput={undoing.intercept(event)}>
    <TopBar on.new_psalm={start_psalm()}/>
    <Side/>
    <main class="lectern" key={desk.open_id}><SheetTools/><Sheet/><CorrectionCount/></main>
    <StorageWarning/>
    <DivisionDialog/>
    <dialog.ConfirmDialog/>
    <tooltips.Tooltips/>
  </div>
}

fn start_psalm() {
  desk.add(Psalm.blank())
  @panel = :words
  Window.focus("title")
}

// This can't be dismissed, since work is at risk for as long as it shows.
view StorageWarning() {
  if desk.is_unsaved {
    <p class="alert danger storage-warning" role="alert">
      "Your changes aren’t being saved, and will be lost when this page is closed or reloaded. Copy or print what you need."
    </p>
  } else if desk.is_unreadable {
    <p class="alert warning storage-warning" role="alert">
      "The psalms saved in this browser can’t be read, so these are the samples. A change here will take their place."
    </p>
  }
}

view Side() {
  <aside class="side" aria-label="Words and tune">
    <tabs.Tabs
      id="panels"
      aria-label="What to change"
      items={Panel.all}
      selected={@panel}
      on.select={@panel = value}
    >
      view label(tab) { {tab.label} }
    </tabs.Tabs>
    <tabs.Panel id="panels" class="panel" key={(@panel, desk.open_id)}>
      match @panel {
        :words => <WordsPanel/>
        :tunes => <TuneList/>
        :shape => <TuneEditor/>
      }
    </tabs.Panel>
  </aside>
}
