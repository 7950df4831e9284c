// Someone's own work, which is saved in the browser: the sheet and the drawer, with their Undo.
import storage
import extra/undo { History }
import ./drawer { Drawer }
import ./drawing { Drawing }
import ./specimens { Specimen }
import ./studio

// Once another tab has changed either of these, Undo would throw its work away.
live saved_sheet =
  storage.slot("drawing", Specimen.fern.drawing(1), on.outside_change: follow_other_tab())

live saved_drawer = storage.slot("drawer", Drawer {}, on.outside_change: @history.clear())

fn follow_other_tab() {
  @history.clear()
  studio.show_other_tabs_drawing()
}

pub live sheet = @saved_sheet.value
pub live drawer = @saved_drawer.value

// All that Undo puts back. Most steps leave the drawer alone, and so can share one copy of it.
data Work { sheet: Drawing, drawer: Frozen<Drawer> }

live shared_drawer = Frozen.of(@drawer)
live current = Work { sheet: @sheet, drawer: @shared_drawer }

var history = History<Work>.new(max_steps: 100)
pub live can_undo = @history.can_undo()
pub live can_redo = @history.can_redo()

// Returns whether it's any different. If not, it isn't a step of Undo.
pub fn change_sheet(changed: Drawing) -> ignorable Bool {
  if changed == @sheet { return false }
  @history.record(@current)
  @saved_sheet.set(changed)
  true
}

// What was on the sheet goes to the drawer, in the same step of Undo.
pub fn replace_sheet(arriving: Drawing) {
  // The drawer that's saved may be newer than the one that this tab has heard of.
  @saved_drawer.read_again()
  before = copy @current
  @saved_drawer.change(it => it.swap(before.sheet, arriving))
  if arriving != before.sheet { @saved_sheet.set(arriving) }
  if @current != before { @history.record(before) }
}

pub fn undo() {
  var earlier = copy @current
  if @history.undo(edit earlier) { restore(earlier) }
}

pub fn redo() {
  var later = copy @current
  if @history.redo(edit later) { restore(later) }
}

fn restore(work: Work) {
  if work.drawer.value != @drawer { @saved_drawer.set(work.drawer.value) }
  @saved_sheet.set(work.sheet)
}
