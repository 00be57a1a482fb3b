// The earlier and later versions of the open psalm, for Undo and Redo. desk adds to them at every
// change, and undoing goes through them.
import extra/undo
import ./psalter { Psalm }
import ./shaping { Head }

pub type Way = undo | redo

// Changes of one of these kinds are undone together, if they come close enough together.
pub type Burst = title | words | tune_name | pitch(Head)
const burst_gap = 1.5s

// `after_cursor` is how many bytes of the words came after the last edit to them.
data Version { psalm: Psalm, after_cursor: Size }

var versions = undo.History<Version>.new(max_steps: 200)
var last_change: (Burst, Moment)? = none

// That of the version that's shown.
var after_cursor: Size = 0

pub live can_undo = @versions.can_undo()
pub live can_redo = @versions.can_redo()

// Takes the psalm that's about to be changed.
pub fn remember(shown: Psalm, burst: Burst?) {
  now = Clock.now()
  goes_on = @last_change is some((kind, at)) and burst == kind and now - at < burst_gap
  if not goes_on {
    @versions.record(Version { psalm: shown, after_cursor: @after_cursor })
  }

  @last_change = burst.map(kind => (kind, now))
}

// Takes the bytes that are after the cursor, once the words have been edited.
pub fn note_cursor(bytes_after: Size) { @after_cursor = bytes_after }

pub fn forget() {
  @versions.clear()
  @last_change = none
}

// The psalm to put back, and where in the words the edit that's undone or redone was made.
pub data Step { psalm: Psalm, after_cursor: Size }

// Moves to the version before or after the one that's shown, if there is one.
pub fn take_step(way: Way, shown: Psalm) -> Step? {
  @last_change = none
  var version = Version { psalm: shown, after_cursor: @after_cursor }
  has_moved = match way {
    :undo => @versions.undo(edit version)
    :redo => @versions.redo(edit version)
  }

  if not has_moved { return none }

  // Whichever way this goes, it's the later of the two versions that the edit made.
  of_later = if way is :undo { @after_cursor } else { version.after_cursor }
  @after_cursor = version.after_cursor
  Step { psalm: version.psalm, after_cursor: of_later }
}
