// The tunes to try, each with how well it suits the open psalm.
import widgets/dialog
import ./desk
import ./pointing
import ./staff { TuneStaff }
import ./tones
import ./tune { Tune }

pub view TuneList() {
  live own = desk.book.own_tunes()

  if not @own.is_empty() {
    <h3>"Your tunes"</h3>
    <ul class="tunes own">
      for i, tune in @own key i {
        <li>
          <TuneCard tune={tune}/>
          if not desk.book.is_using(tune) {
            <button
              class="link discard"
              aria-label="Discard {tune.title()}"
              on.click={discard(tune)}
            >
              "Discard"
            </button>
          }
        </li>
      }
    </ul>
    <h3>"Built in"</h3>
  }
  <ul class="tunes">
    for tune in tones.built_in key tune.name { <li><TuneCard tune={tune}/></li> }
  </ul>
}

action discard(tune: Tune) {
  skip if running

  if await dialog.confirm(
    "Discard “{tune.title()}”?",
    detail: "No psalm is using it.",
    accept: "Discard",
    is_destructive: true,
  ) {
    desk.discard_tune(tune)
  }
}

view TuneCard(tune: Tune) {
  live too_short = pointing.count_too_short(desk.spoken, tune)

  <button
    class="plain tune"
    aria-label={tune.title()}
    aria-pressed={tune == desk.tune}
    on.click={desk.choose_tune(tune)}
  >
    <span class="name">{tune.title()}</span>
    if @too_short > 0 {
      <span class="fit misfit">"{@too_short.with_noun("line", "lines")} too short"</span>
    } else if not desk.spoken.is_empty() {
      <span class="fit">"Fits every line"</span>
    }
    <span class="music"><TuneStaff tune={tune}/></span>
  </button>
}
