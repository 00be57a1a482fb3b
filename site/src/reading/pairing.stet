// Decides which part of the tune each line of a stanza is sung to.
import ../tune { Part }
import ./lines { Line }
import ./signs { Draft }
import ./typed_words { letters_in }

// A number starts a verse, unless that would leave a verse of one line on either side of it, or the
// line before has a typed sign.
spec fn starts_verse(stanza: [Draft], at: Int) -> Bool {
  if at <= 0 { return true }
  at < stanza.size - 1
    and not stanza[at].number.is_empty()
    and stanza[at - 1].asked is none
    and not starts_verse(stanza, at - 1)
}

pub fn settle(stanza: [Draft]) -> List<Line> {
  claim result.flat_map(line => letters_in(line.words))
    == stanza.flat_map(draft => letters_in(draft.words))

  // A typed sign decides its own line. Otherwise every verse ends on the tune's second half.
  claim result.size == stanza.size
  claim every at, draft in stanza {
    if draft.asked is some(part) {
      result[at].part == part
    } else if at == stanza.size - 1 or starts_verse(stanza, at + 1) {
      result[at].part is :second_half
    }
  }

  // Where she has typed no sign, the choir never sings one half of the tune without the other.
  claim if stanza.size > 1 and stanza.all(draft => draft.asked is none) {
    result[0].part is not :second_half and every at in 1..result.size {
      (result[at - 1].part is :first_half) == (result[at].part is :second_half)
    }
  }

  var settled = List<Line>(), end = 0
  for at, draft in stanza {
    invariant settled.size == at and at <= end <= stanza.size
    invariant end == stanza.size or starts_verse(stanza, end)
    invariant every i in at..end { not starts_verse(stanza, i) }

    invariant if stanza.size > 1 and stanza.all(it => it.asked is none) and at > 0 {
      settled[0].part is not :second_half
        and (every i in 1..at {
          (settled[i - 1].part is :first_half) == (settled[i].part is :second_half)
        })
        and match settled[at - 1].part {
          :flex => end - at == 2
          :first_half => end - at == 1 or end - at > 2
          :second_half => end - at != 1
        }
    }

    if at == end { end = end_of_verse(stanza, at) }
    part = draft.asked else usual_part(settled.last()?.part else :second_half, stanza[at + 1..end])
    settled.push(Line { number: draft.number, part, opens_stanza: at == 0, words: draft.words })
  }

  settled
}

// A verse needs two lines, so a number on its second line or on the stanza's last doesn't end it.
fn end_of_verse(stanza: [Draft], start: Int) -> Int {
  proved require 0 <= start < stanza.size and starts_verse(stanza, start)
  claim result == stanza.size
    or (start + 2 <= result < stanza.size - 1 and starts_verse(stanza, result))
  claim every at in start + 1..result { not starts_verse(stanza, at) }

  for at in start + 2..stanza.size - 1 {
    if not stanza[at].number.is_empty() and stanza[at - 1].asked is none { return at }
  }

  stanza.size
}

// A verse's lines go in pairs. If there's an odd one, the last three go together, so that the verse
// always comes to rest on the tune's ending.
fn usual_part(previous: Part, following: [Draft]) -> Part {
  if previous is :first_half or following.is_empty() { return :second_half }
  if following[0].asked is not none { return :flex }
  if previous is :second_half and following.size == 2 and following[1].asked is none {
    :flex
  } else {
    :first_half
  }
}
