// How sheets are laid out, which is the same for every psalm.
import json { Json }
import storage

pub table Layout | label: Str {
  marks          | "Marks"
  notes          | "Notes"
}

pub table TextSize | label: Str {
  small            | "Small print"
  medium           | "Medium print"
  large            | "Large print"
}

data Settings is Json { layout: Layout = :marks, size: TextSize = :medium }

live saved = storage.slot("settings", Settings {})
pub live layout = @saved.value.layout
pub live size = @saved.value.size

pub fn set_layout(chosen: Layout) { @saved.change(it => it.layout = chosen) }

pub fn set_size(chosen: TextSize) { @saved.change(it => it.size = chosen) }
