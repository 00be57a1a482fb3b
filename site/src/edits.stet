// Finds where a text was changed.

// Gives the part of `later` that leads up to the end of what changed. Where words repeat, the same
// change could have been made in several places, and the bytes `after_cursor` settle which.
pub fn up_to_change(earlier: Str, later: Str, after_cursor: Size) -> Str {
  most = common_end(earlier, later)
  least = min(most, min(earlier.size, later.size) - common_start(earlier, later))
  later.first_bytes(later.size - after_cursor.clamp(least, most))
}

fn common_start(a: [u8], b: [u8]) -> Size {
  var size = 0
  while size < min(a.size, b.size) and a[size] == b[size] { size += 1 }
  size
}

fn common_end(a: [u8], b: [u8]) -> Size {
  var size = 0
  while size < min(a.size, b.size) and a[a.size - 1 - size] == b[b.size - 1 - size] { size += 1 }
  size
}
