// Everything that the director has prepared. There's always a psalm to open.
import json { Json }
import ./lyrics { Lyrics }
import ./tones
import ./tune { Tune }

pub data Psalm is Json { title: Text, lyrics: Lyrics, tune: Tune }

pub fn Psalm.blank() -> Psalm {
  Psalm { title: "", lyrics: Lyrics(""), tune: tones.built_in[0] }
}

pub fn Psalm.heading(self) -> Text {
  if @title.is_blank() { "Untitled psalm" } else { @title.trim() }
}

// `spare_tunes` are the director's own tunes that a psalm has stopped using.
pub type Psalter {
  pub readonly psalms: Map<Int, Psalm>,
  next_id: Int,
  spare_tunes: List<Tune> = [],
}
  claim @psalms.size > 0
  claim every id, _ in @psalms { id < @next_id }
  // A psalm's lyrics hold its words, their division and every corrected stress. No other method
  // loses or changes them, even one that's added later. app.stet says who may call these three.
  claim every method except [set_lyrics, restore, remove] {
    every id, before in old @psalms { @psalms.get(id)?.lyrics == before.lyrics }
  }

pub Psalter is Json { is_saved = true }

pub fn Psalter.new(first: Psalm) -> Psalter {
  var psalms = Map<Int, Psalm>()
  psalms[0] = first
  Psalter { psalms, next_id: 1 }
}

// A psalm may have been deleted in another tab, and then the first one stands in for it.
pub fn Psalter.id_or_first(self, id: Int) -> Int {
  claim @psalms.has(result)

  if @psalms.has(id) { id } else { @psalms.keys()[0] }
}

pub fn Psalter.add(edit self, psalm: Psalm) -> Int {
  claim @psalms.get(result) == psalm
  claim every id, other in old @psalms { @psalms.get(id) == other }

  @psalms[@next_id] = psalm
  @next_id += 1
  @next_id - 1
}

pub fn Psalter.retitle(edit self, id: Int, title: Str) {
  claim has_only_changed(old @psalms, @psalms, id, psalm => Psalm { ..psalm, title })

  if @psalms.has(id) { @psalms[id].title = title }
}

pub fn Psalter.set_lyrics(edit self, id: Int, lyrics: Lyrics) {
  claim has_only_changed(old @psalms, @psalms, id, psalm => Psalm { ..psalm, lyrics })

  if @psalms.has(id) { @psalms[id].lyrics = lyrics }
}

// Puts back a whole psalm, for Undo and Redo.
pub fn Psalter.restore(edit self, id: Int, earlier: Psalm) {
  claim has_only_changed(old @psalms, @psalms, id, _ => earlier)

  if @psalms.has(id) { @psalms[id] = earlier }
}

spec fn has_only_changed(
  before: Map<Int, Psalm>,
  after: Map<Int, Psalm>,
  id: Int,
  change: fn(Psalm) -> Psalm,
) -> Bool {
  after.size == before.size and every any_id, psalm in before {
    after.get(any_id) == if any_id == id { change(psalm) } else { psalm }
  }
}

pub fn Psalter.remove(edit self, id: Int) {
  claim not @psalms.has(id)
  claim every other_id, other in old @psalms { other_id == id or @psalms.get(other_id) == other }

  if not @psalms.has(id) { return }
  @put_by(copy @psalms[id].tune)
  if @psalms.size == 1 { _ = @add(Psalm.blank()) }
  _ = @psalms.swap_remove(id)
}

// The ids by title, with numbers in their order, so that Psalm 23 comes before Psalm 100.
pub fn Psalter.contents(self) -> List<Int> {
  @psalms.keys().sorted_by(id => (sort_key(@psalms[id].heading()), id))
}

const digits = ascii_set("0123456789")
const zeros = ascii_set("0")

// A run of digits has its length put first, so a longer number sorts later, however long it is.
fn sort_key(title: Str) -> List<Int> {
  plain = title.words().list().join(" ").lower_ascii().into_bytes()
  var key = List<Int>(), at = 0
  while at < plain.size {
    end = plain.skip(at, digits)
    if end == at {
      key.push(plain[at])
      at += 1
    } else {
      number = plain[plain.skip(at, zeros)..end]
      key.extend(['0', number.size])
      for digit in number { key.push(digit) }
      at = end
    }
  }

  key
}

// Another tune takes the place of the psalm's, while a reshaped one is the same tune changed.
pub type Retuning = another | reshaped

pub fn Psalter.retune(edit self, id: Int, tune: Tune, how: Retuning) {
  claim has_only_changed(old @psalms, @psalms, id, psalm => Psalm { ..psalm, tune })

  // Trying another tune never loses one of the director's own.
  claim if how is :another and (old @psalms).get(id) is some(before) {
    tones.built_in.has(before.tune) or @spare_tunes.has(before.tune)
  }

  claim every spare in old @spare_tunes { @spare_tunes.has(spare) }

  if not @psalms.has(id) { return }
  if how is :another { @put_by(copy @psalms[id].tune) }
  @psalms[id].tune = tune
}

fn Psalter.put_by(edit self, take tune: Tune) {
  if not tones.built_in.has(tune) and not @spare_tunes.has(tune) { @spare_tunes.push(tune) }
}

pub fn Psalter.own_tunes(self) -> List<Tune> {
  var tunes = @spare_tunes
  for _, psalm in @psalms {
    if not tones.built_in.has(psalm.tune) and not tunes.has(psalm.tune) { tunes.push(psalm.tune) }
  }

  tunes.sorted_by(tune => sort_key(tune.name))
}

pub fn Psalter.is_using(self, tune: Tune) -> Bool { @psalms.any((_, psalm) => psalm.tune == tune) }

pub fn Psalter.discard_tune(edit self, tune: Tune) { @spare_tunes.retain(spare => spare != tune) }
