import ./sheet { Sheet }
import ./words_panel { WordsPanel }

view Page() {
  <div class="app">
    <header class="top-bar">
      <h1><span class="initial" aria-hidden="true">"Ps"</span>"Psalms Marked for Chanting"</h1>
    </header>
    <aside class="side" aria-label="Words and tune"><WordsPanel/></aside>
    <main class="lectern"><Sheet/></main>
  </div>
}
