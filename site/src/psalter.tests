const mine = tones.tone("Mine", "G | | A G", "G | | F G")

test "a tune of one's own outlasts the psalm that used it" {
  var book = Psalter(Psalm { ..Psalm.blank(), tune: mine })
  id = book.add(Psalm { ..Psalm.blank(), tune: Tune { ..mine, name: "Advent" } })
  expect book.own_tunes().map(tune => tune.name) == ["Advent", "Mine"] and book.is_using(mine)
  book.retune(0, tones.built_in[1], :another)
  book.retune(0, tones.built_in[2], :another)
  book.remove(id)
  expect book.own_tunes().map(tune => tune.name) == ["Advent", "Mine"] and not book.is_using(mine)
  book.discard_tune(mine)
  expect book.own_tunes().map(tune => tune.name) == ["Advent"]
}

// Checks that psalms with these titles, and tunes with these names, are listed in this order.
fn expect_listed(names: [Text]) {
  named = names.reversed()
    .map(name => Psalm { ..Psalm.blank(), title: name, tune: Tune { ..mine, name } })
  var book = Psalter(named[0])
  for psalm in named[1..] { _ = book.add(psalm) }
  expect book.contents().map(id => book.psalms[id].title) == names
  expect book.own_tunes().map(tune => tune.name) == names
}

test "a number sorts by its value, wherever it is in a name and however it's padded" (
  numbers: List<u32>,
  zeros: u8,
) {
  (before, after) =
    each(("", ""), ("Psalm ", " b"), ("Psalm 119:", "-7"), ("Ps", "a"), ("1:2-", ")"))
  values = Set.of([u32(0), 9, 10, 9999, 10000].list() + numbers).keys().sorted()
  expect_listed(values.map(value => "{before}{"0".repeat((Int(value) + zeros) % 3)}{value}{after}"))
}

test "a number may be of any length, and the rest of a name sorts without its capitals or spacing" {
  huge = "9".repeat(30)
  expect_listed([
    "(Old)",
    "2",
    huge,
    "1{huge}",
    "advent",
    "Psalm",
    "psalm  2",
    "Psalm 2 b",
    "Psalm 2:1",
    "Psalm 2a",
    "Psalm 3",
    "Psalm a",
  ])
}

test "a change to a psalm that another tab has deleted doesn't bring it back" {
  var book = Psalter(Psalm.blank())
  id = book.add(Psalm.blank())
  book.remove(id)
  before = copy book
  book.retitle(id, "Gone")
  book.set_lyrics(id, Lyrics("Gone"))
  book.retune(id, mine, :another)
  book.restore(id, Psalm.blank())
  book.remove(id)
  expect book == before
}
