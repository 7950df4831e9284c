// The drawer, which the page shows as Your last drawings. Someone's drawing goes there when another
// takes its place on the sheet. Undo isn't enough, since it forgets everything when the page is
// closed.
import json { Json }
import ./drawing { Drawing }

// This many full sheets fit in the browser's storage with room to spare.
const most_kept = 4

// The latest is first.
pub data Drawer { drawings: List<Drawing> = [] }
pub Drawer is Json

// One drawing is leaving the sheet, and another is arriving there, from here or from anywhere else.
pub fn Drawer.swap(edit self, leaving: Drawing, arriving: Drawing) {
  // Bringing a drawing back loses no other.
  claim if old @drawings.has(arriving) and old @drawings.size <= most_kept {
    every kept in old @drawings { kept == arriving or @drawings.has(kept) }
  }

  claim not @drawings.has(arriving)
  claim if leaving != arriving and not leaving.is_specimen and not leaving.strokes.is_empty() {
    @drawings.first() == leaving
  }

  // `has` goes by `==`, which a NaN would fail, but no drawing holds one.
  prove every kept in @drawings { kept == kept }
  @drawings.retain(kept => kept != arriving)
  prove if old @drawings.has(arriving) { @drawings.size < old @drawings.size }
  prove every kept in old @drawings { kept == arriving or @drawings.has(kept) }

  // A blank sheet or a specimen isn't kept, or a few presses would push out what someone has made.
  if leaving == arriving or leaving.is_specimen or leaving.strokes.is_empty() { return }
  @drawings.retain(kept => kept != leaving)
  @drawings.insert(0, leaving)
  prove every kept in old @drawings { kept == arriving or @drawings.has(kept) }
  @drawings.truncate(most_kept)
}
