const mine = tones.tone("Mine", "G | | A G", "G | | F G")

test "a tune of one's own outlasts the psalm that used it" {
  var book = Psalter(Psalm { ..Psalm.blank(), tune: mine })
  id = book.add(Psalm { ..Psalm.blank(), tune: Tune { ..mine, name: "Advent" } })
  expect book.own_tunes().map(tune => tune.name) == ["Advent", "Mine"] and book.is_using(mine)
  book.retune(0, tones.built_in[1], :another)
  book.retune(0, tones.built_in[2], :another)
  book.remove(id)
  expect book.own_tunes().map(tune => tune.name) == ["Advent", "Mine"] and not book.is_using(mine)
  book.discard_tune(mine)
  expect book.own_tunes().map(tune => tune.name) == ["Advent"]
}
