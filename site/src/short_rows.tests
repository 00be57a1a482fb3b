// For the tests that try every short text, since a random one seldom has the case that matters.

// Every row of one to `longest` of these keys, with the shorter rows first.
pub fn short_rows<T: Copy>(keys: [T], longest: Int) -> List<List<T>> {
  var found = List<List<T>>()
  for size in 1..=longest {
    for code in 0..keys.size.pow(size) {
      found.push(List.filled_by(size, at => keys[code / keys.size.pow(at) % keys.size]))
    }
  }

  found
}

test "every row comes once" {
  expect short_rows(["a", "b"], 2).map(it => it.join("")) == ["a", "b", "aa", "ba", "ab", "bb"]
}
