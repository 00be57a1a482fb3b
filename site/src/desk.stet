// The psalm that's being worked on, and every change that can be made to it. Each is saved at once.
import storage
import ./edits { Extent }
import ./history { Burst }
import ./lyrics { Lyrics }
import ./order
import ./pointing
import ./psalter { Psalm, Psalter, Retuning }
import ./reading/spacing { without_hints }
import ./reading/verses
import ./samples
import ./shaping { Change }
import ./syllables { Syllable }
import ./tune { Tune }

// Another tab's work would be lost to an Undo here.
live saved = storage.slot(
  "psalter",
  samples.first_psalter(),
  shows_notice: false,
  on.outside_change: history.forget(),
)

pub live book = @saved.value
pub live is_unsaved = @saved.has_failed
pub live is_unreadable = @saved.is_unreadable

// Each tab has its own psalm open, and a new tab starts with the one that was opened last.
live last_opened = storage.slot("last-opened", 0)
var chosen_id = @last_opened.value
pub live open_id = @book.id_or_first(@chosen_id)
pub live psalm = @book.psalms[@open_id]

live lyrics = @psalm.lyrics
pub live tune = @psalm.tune

// These have each typed line once, so that's how it's counted. `sheet_order` adds the repeats.
pub live spoken = pointing.speak(@lyrics)
pub live pointed = pointing.point_all(@spoken, @tune)
pub live sheet_order = order.of(verses.read(@lyrics.text))

pub fn open(id: Int) {
  if id != @open_id { history.forget() }
  @chosen_id = id
  @last_opened.set(id)
}

pub fn add(added: Psalm) { open(@saved.change(it => it.add(added))) }

pub fn remove(id: Int) {
  if id == @open_id { history.forget() }
  @saved.change(it => it.remove(id))
}

pub fn retitle(title: Str) {
  if title == @psalm.title { return }
  history.remember(@psalm, :title)
  save_open((it, id) => it.retitle(id, title))
}

pub fn retype(text: Str, event: TextEvent) {
  words = without_hints(text)
  cursor = without_hints(text.first_bytes(event.selection?.1 else text.size)).size

  // An input method gives the whole of the word that it's working on, at every key.
  added = if event.is_composing { 0 } else { without_hints(event.text).size }
  typed = if event.input_type.is_empty() {
    none
  } else {
    some(Extent { from: cursor - added, to: cursor })
  }

  change_lyrics(:words, it => it.retype(words, typed: typed))
  history.note_cursor(words.size - cursor)
}

pub fn flip_stress(syllable: Syllable) { change_lyrics(none, it => it.flip_stress(syllable)) }

pub fn forget_corrections() { change_lyrics(none, it => it.forget_corrections()) }

pub fn divide(key: Str, starts: List<Int>?) { change_lyrics(none, it => it.divide(key, starts)) }

pub fn choose_tune(chosen: Tune) { retune(none, chosen, :another) }

pub fn rename_tune(name: Str) { retune(:tune_name, Tune { ..@tune, name }, :reshaped) }

pub fn shape(step: Change) {
  burst = if step is :move(head, _) { some(Burst.pitch(head)) } else { none }
  retune(burst, shaping.changed(@tune, step), :reshaped)
}

fn retune(burst: Burst?, changed: Tune, how: Retuning) {
  if changed == @tune { return }
  history.remember(@psalm, burst)
  save_open((it, id) => it.retune(id, changed, how))
}

pub fn discard_tune(spare: Tune) { @saved.change(it => it.discard_tune(spare)) }

fn change_lyrics(burst: Burst?, make_change: fn(edit Lyrics)) {
  var changed = copy @lyrics
  make_change(edit changed)
  if changed == @lyrics { return }
  history.remember(@psalm, burst)
  save_open((it, id) => it.set_lyrics(id, changed))
}

// Undo and Redo put back a whole psalm, which isn't a change to remember.
pub fn restore(version: Psalm) { save_open((it, id) => it.restore(id, version)) }

// A change is worked out from the psalm that's shown, so it would erase any newer work that this
// tab hasn't heard of. In that case it's dropped, and the newer psalm is shown.
fn save_open(make_change: pure fn(edit Psalter, Int)) {
  (id, shown) = (@open_id, copy @psalm)
  @saved.change(it => if it.psalms.get(id) == shown { make_change(edit it, id) })
}
