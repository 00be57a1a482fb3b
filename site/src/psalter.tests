const mine = tones.tone("Mine", "G | | A G", "G | | F G")

test "a tune of one's own outlasts the psalm that used it" {
  var book = Psalter(Psalm { ..Psalm.blank(), tune: mine })
  id = book.add(Psalm { ..Psalm.blank(), tune: Tune { ..mine, name: "Advent" } })
  expect book.own_tunes().map(tune => tune.name) == ["Advent", "Mine"] and book.is_using(mine)
  book.retune(0, tones.built_in[1], :another)
  book.retune(0, tones.built_in[2], :another)
  book.remove(id)
  expect book.own_tunes().map(tune => tune.name) == ["Advent", "Mine"] and not book.is_using(mine)
  book.discard_tune(mine)
  expect book.own_tunes().map(tune => tune.name) == ["Advent"]
}

test "a change to a psalm that another tab has deleted doesn't bring it back" {
  var book = Psalter(Psalm.blank())
  id = book.add(Psalm.blank())
  book.remove(id)
  before = copy book
  book.retitle(id, "Gone")
  book.set_lyrics(id, Lyrics("Gone"))
  book.retune(id, mine, :another)
  book.restore(id, Psalm.blank())
  book.remove(id)
  expect book == before
}
