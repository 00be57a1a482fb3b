import json { Json }
import ./lyrics { Lyrics }
import ./tune { Tune }

pub data Psalm is Json { title: Text, lyrics: Lyrics, tune: Tune }

pub fn Psalm.heading(self) -> Text {
  if @title.is_blank() { "Untitled psalm" } else { @title.trim() }
}
