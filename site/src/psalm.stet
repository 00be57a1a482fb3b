import json { Json }
import ./lyrics { Lyrics }
import ./tune { Tune }

pub data Psalm is Json { title: Text, lyrics: Lyrics, tune: Tune }

pub fn Psalm.heading(self) -> Text {
  if @title.is_blank() { "Untitled psalm" } else { @title.trim() }
}

pub fn Psalm.retune(edit self, tune: Tune) {
  claim @tune == tune

  // The lyrics hold the words, their division and every corrected stress.
  claim identical(@lyrics, old @lyrics) and @title == old @title

  @tune = tune
}
