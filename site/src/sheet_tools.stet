// The strip above the sheet, which says what a click does and what still needs attention.
import icons { Icon }
import ./correcting { Tool, syllable_id }
import ./desk
import ./pointing
import ./settings { Layout, TextSize }

pub view SheetTools() {
  <div class="sheet-tools">
    <div class="hint">
      <span id="tool-hint">"Click a syllable to change its"</span>
      <div class="segmented" role="group" aria-labelledby="tool-hint">
        for tool in Tool.all {
          <button
            class="small {tool.name}"
            aria-pressed={tool == correcting.tool}
            on.click={correcting.take_up(tool)}
          >
            {tool.name}
          </button>
        }
      </div>
    </div>
    <FlagCounts/>
    <div class="segmented" role="group" aria-label="Above the words">
      for layout in Layout.all {
        <button
          class="small"
          aria-pressed={layout == settings.layout}
          on.click={settings.set_layout(layout)}
        >
          {layout.label}
        </button>
      }
    </div>
    <select
      aria-label="Size of the text"
      value={settings.size}
      on.change={settings.set_size(value)}
    >
      for size in TextSize.all { <option value={size.name}>{size.label}</option> }
    </select>
  </div>
}

view FlagCounts() {
  live short = pointing.flagged(desk.pointed)
  live unspelled = pointing.to_spell_out(desk.spoken)

  <FlagCount class="short-lines" lines={@short}>
    "{@short.size.with_noun("line is", "lines are")} too short"
  </FlagCount>
  <FlagCount lines={@unspelled}>
    "{@unspelled.size.with_noun("line needs", "lines need")} spelling out"
  </FlagCount>
}

// Each press goes to the next of the typed lines, and never to a repeat.
view FlagCount(lines: [Int], children: view(), ...button) {
  var visited = -1

  fn go_to_next() {
    @visited = lines.first_where(line => line > @visited) else lines[0]
    Window.focus(syllable_id(desk.sheet_order.position_of(@visited) else return, 0))
  }

  if not lines.is_empty() {
    <button class="small flag-count" on.click={go_to_next()} ...>
      <Icon name={icons.flag}/>children()
    </button>
  }
}
