const tone_viii = tones.built_in[0]

test "lead-in notes and accents come and go at the start of the ending" {
  longer = changed(changed(tone_viii, :add_lead_in(:second)), :add_accent(:first))
  expect longer.sounds_like(tones.tone("", "c | | d c d c", "c | B B c | A G"))
  expect changed(tone_viii, :remove_lead_in(:second))
    .sounds_like(tones.tone("", "c | | d c", "c | c | A G"))
  expect changed(tones.built_in[4], :remove_accent(:second))
    .sounds_like(tones.tone("", "c | | d c", "c | | c A"))
}

test "a built-in tune is called altered for just as long as it is" {
  head = Head { half: :second, note: 4 }
  slurred = changed(tone_viii, :toggle_slur(head))
  expect slurred == tones.tone("Tone VIII, altered", "c | | d c", "c | B c | A GF")
  expect changed(slurred, :toggle_slur(head)) == tone_viii
  expect changed(Tune { ..tone_viii, name: "Mine" }, :set_b_flat(true)).name == "Mine"
}

test "moving a head moves no other" (tune: Tune, pick: u8, to: Pitch) {
  all = heads(tune, :first) + heads(tune, :second)
  moved = all[Int(pick) % all.size]
  after = changed(tune, :move(moved, to))
  for head in all {
    expect pitch_of(after, head) == if head == moved { to } else { pitch_of(tune, head) }
  }
}

test "any changes leave a tune whose heads all have pitches" (changes: List<Change>) {
  var tune = tone_viii
  for change in changes { tune = changed(tune, change) }
  for half in Half.all {
    expect heads(tune, half).all(head => pitch_of(tune, head) is not none)
  }
}
