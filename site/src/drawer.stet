// Where someone's drawings go when another takes their place on the sheet. Undo isn't enough, since
// it forgets everything when the page is closed.
import json { Json }
import ./drawing { Drawing }

// This many full sheets fit in the browser's storage with room to spare.
const most_kept = 4

// The latest is first.
pub data Drawer { drawings: List<Drawing> = [] }
pub Drawer is Json

// A blank sheet or a specimen isn't kept, or a few presses would push out what someone has made.
pub fn Drawer.keep(edit self, drawing: Drawing) {
  if drawing.is_specimen or drawing.strokes.is_empty() { return }
  @drawings.retain(kept => kept != drawing)
  @drawings.insert(0, drawing)
  @drawings.truncate(most_kept)
}
