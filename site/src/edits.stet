// Finds where a text was changed.
import json { Json }

// The bytes `from..to` of a text.
pub data Extent is Json { from: Int, to: Int }

// The bytes `from..to` of the earlier text gave way to `added` others.
pub data Edit { from: Size, to: Size, added: Size }

// `typed` is the part of `later` that was just typed or pasted, which is empty after a deletion.
// Without it, a word that's pasted over its like, or typed beside it, can't be told from that one.
pub fn between(earlier: Str, later: Str, typed: Extent?) -> Edit {
  // Whatever `typed` says, nothing outside the edit has changed.
  claim result.from <= result.to <= earlier.size
  claim later.size - (result.from + result.added) == earlier.size - result.to
  claim every at in 0..result.from { later[at] == earlier[at] }
  claim every at in result.to..earlier.size {
    later[at - result.to + result.from + result.added] == earlier[at]
  }

  shorter = min(earlier.size, later.size)
  var head = common_start(earlier, later), tail = common_end(earlier, later)
  if typed is some(new) {
    tail = (later.size - new.to).clamp(0, tail)
    head = new.from.clamp(0, min(head, shorter - tail))
  }

  tail = min(tail, shorter - head)
  Edit { from: head, to: earlier.size - tail, added: later.size - tail - head }
}

// Where the edit ends in the later text, which is where the cursor is left.
pub fn Edit.end(self) -> Int { @from + @added }

// The bytes that it took out, and then those that it put in.
pub fn Edit.changed_bytes(self, earlier: Str, later: Str) -> List<u8> {
  concat([earlier.bytes[@from..@to], later.bytes[@from..@end()]])
}

// Where these bytes have gone, unless the edit was among them.
pub fn Edit.moved(self, bytes: Extent) -> Extent? {
  if bytes.to <= @from { return bytes }
  if bytes.from < @to { return none }
  shift = @added - (@to - @from)
  Extent { from: bytes.from + shift, to: bytes.to + shift }
}

// Whether these bytes of the later text are new, or have been joined across a deletion.
pub fn Edit.has_made(self, bytes: Extent) -> Bool { bytes.from < @end() and bytes.to > @from }

// Gives the part of `later` that leads up to the end of what changed. Where words repeat, the same
// change could have been made in several places, and the bytes `after_cursor` settle which.
pub fn up_to_change(earlier: Str, later: Str, after_cursor: Size) -> Str {
  most = common_end(earlier, later)
  least = min(most, min(earlier.size, later.size) - common_start(earlier, later))
  later.first_bytes(later.size - after_cursor.clamp(least, most))
}

fn common_start(a: [u8], b: [u8]) -> Size {
  var size = 0
  while size < min(a.size, b.size) and a[size] == b[size] { size += 1 }
  size
}

fn common_end(a: [u8], b: [u8]) -> Size {
  var size = 0
  while size < min(a.size, b.size) and a[a.size - 1 - size] == b[b.size - 1 - size] { size += 1 }
  size
}
