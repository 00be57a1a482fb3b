// The marked psalm, which is both where stresses are corrected and what's printed.
import ./desk
import ./settings
import ./sheet_line { Interludes, SheetLine }
import ./staff { TuneStaff }

pub view Sheet() {
  <article class="sheet size-{settings.size.name}" aria-label="Marked psalm">
    <header>
      <h2>{desk.psalm.heading()}</h2>
      <p class="tune-name">{desk.tune.name}</p>
      <div class="tune"><TuneStaff tune={desk.tune}/></div>
    </header>
    if desk.sheet_order.is_empty() {
      <p class="blank">"Type or paste the words of a psalm, and they’ll be marked here."</p>
    } else {
      <div class="lines">
        for index, entry in desk.sheet_order.entries key index {
          <Interludes interludes={entry.above}/>
          <SheetLine pointed={desk.pointed[entry.line]} entry={entry} index={index}/>
        }
        <Interludes interludes={desk.sheet_order.below}/>
      </div>
      <Key/>
    }
  </article>
}

view Key() {
  <footer class="key">
    <span><span class="bar"></span>"Leave the reciting note"</span>
    <span><i>"Italic"</i>" Lead-in note"</span>
    <span><b>"Bold"</b>" Accented note"</span>
    <span><span class="sign">"*"</span>" Pause"</span>
    if desk.spoken.any(it => it.line.part is :flex) {
      tune = desk.tune
      <span>
        <span class="sign">"†"</span>
        " Dip to {tune.note_name(tune.phrase(:flex).accents[0].following)}, and go on"
      </span>
    }
    if desk.sheet_order.has_cue() {
      <span><span class="sign">"R."</span>" Response, sung by all"</span>
    }
  </footer>
}
