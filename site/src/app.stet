import icons { Icon }
import widgets/tabs
import ./sheet { Sheet }
import ./sheet_tools { SheetTools }
import ./tune_list { TuneList }
import ./words_panel { WordsPanel }

table Panel | label: Str {
  words     | "Words"
  tunes     | "Choose a tune"
}

view Page() {
  <div class="app">
    <header class="top-bar">
      <h1><span class="initial" aria-hidden="true">"Ps"</span>"Psalms Marked for Chanting"</h1>
      <button class="primary" on.click={Window.print()}><Icon name={icons.printer}/>"Print"</button>
    </header>
    <Side/>
    <main class="lectern"><SheetTools/><Sheet/></main>
  </div>
}

view Side() {
  var panel = Panel.words

  <aside class="side" aria-label="Words and tune">
    <tabs.Tabs
      id="panels"
      aria-label="What to change"
      items={Panel.all}
      selected={@panel}
      on.select={@panel = value}
    >
      view label(tab) { {tab.label} }
    </tabs.Tabs>
    <tabs.Panel id="panels" class="panel" key={@panel}>
      match @panel {
        :words => <WordsPanel/>
        :tunes => <TuneList/>
      }
    </tabs.Panel>
  </aside>
}
