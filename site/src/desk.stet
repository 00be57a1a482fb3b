// The psalm that's being worked on, and every change that can be made to it.
import ./pointing
import ./samples
import ./syllables { Syllable }
import ./tune { Tune }

pub var psalm = samples.first()

live lyrics = @psalm.lyrics
pub live spoken = pointing.speak(@lyrics)
pub live pointed = @spoken.map(line => pointing.point(line, @psalm.tune))

pub fn retitle(title: Str) { @psalm.title = title }

pub fn retype(text: Str) { @psalm.lyrics.retype(text) }

pub fn flip_stress(syllable: Syllable) { @psalm.lyrics.flip_stress(syllable) }

pub fn choose_tune(tune: Tune) { @psalm.retune(tune) }
