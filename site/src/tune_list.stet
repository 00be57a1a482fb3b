// The tunes to try, each with how well it suits the open psalm.
import ./desk
import ./pointing
import ./staff { TuneStaff }
import ./tones
import ./tune { Tune }

pub view TuneList() {
  <ul class="tunes">
    for tune in tones.built_in key tune.name { <li><TuneCard tune={tune}/></li> }
  </ul>
}

view TuneCard(tune: Tune) {
  live too_short = pointing.count_too_short(desk.spoken, tune)

  <button
    class="plain tune"
    aria-label={tune.name}
    aria-pressed={tune == desk.tune}
    on.click={desk.choose_tune(tune)}
  >
    <span class="name">{tune.name}</span>
    if @too_short > 0 {
      <span class="fit misfit">"{@too_short.with_noun("line", "lines")} too short"</span>
    } else if not desk.spoken.is_empty() {
      <span class="fit">"Fits every line"</span>
    }
    <span class="music"><TuneStaff tune={tune}/></span>
  </button>
}
