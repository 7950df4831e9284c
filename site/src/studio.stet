// What each control does. It has no state of its own, but keeps the work, the visit, the player and
// the pointer in step.
import widgets/toasts
import ./drawing { Drawing }
import ./gesture { Tool }
import ./parcel { Parcel }
import ./player
import ./pointer
import ./press { Press }
import ./showing
import ./specimens { Specimen }
import ./visit
import ./work

// A visit can't be changed, and nor can the sheet that it covers.
pub live can_choose_order = not visit.is_on and showing.plant is not none
pub live can_undo = not visit.is_on and work.can_undo
pub live can_redo = not visit.is_on and work.can_redo

// Most controls first drop any stroke in hand, and show the drawing fully open.
fn come_to_rest() {
  pointer.drop_press()
  player.show_open()
}

// Hatching.

pub fn play_or_pause() {
  if showing.plant is none { return }
  pointer.drop_press()
  player.toggle()
}

pub fn scrub_to(progress: Int) {
  if showing.plant is none { return }
  pointer.drop_press()
  player.stop_at(progress)
}

// Changing the drawing.

pub fn pick_tool(tool: Tool) {
  if visit.is_on { return }
  come_to_rest()
  pointer.pick(tool)
}

// Does what a press that has ended asks for, and returns whether that changed the drawing.
pub fn apply(press: Press) -> Bool {
  if press.is_idle() { return false }
  changed = press.gesture.applied_to(work.sheet) else {
    toasts.show("The egg can't hold that stroke. Erase something to make room.", kind: :warning)
    return false
  }

  come_to_rest()
  if press.gesture.tool == :egg { pointer.pick(:pen) }
  work.change_sheet(changed)
}

pub fn open_in_order(is_on: Bool) {
  if not @can_choose_order { return }
  come_to_rest()
  work.change_sheet(Drawing { ..work.sheet, opens_in_order: is_on, is_specimen: false })
}

// In the middle of a press, it's the press that's undone.
pub fn undo() {
  if visit.is_on { return }
  if pointer.is_down { return pointer.drop_press() }
  come_to_rest()
  work.undo()
}

pub fn redo() {
  if visit.is_on { return }
  come_to_rest()
  work.redo()
}

// Replacing the drawing.

pub fn replace_drawing(arriving: Drawing) {
  end_visit()
  come_to_rest()
  work.replace_sheet(arriving)
}

pub fn start_new_sheet() {
  replace_drawing(Drawing {})
  pointer.pick(:pen)
}

pub fn hatch_specimen(specimen: Specimen) {
  replace_drawing(specimen.drawing(Random.below(1_000_000)))
  player.hatch_arrival()
}

// A stroke in hand goes on, and so does a visit.
pub fn show_other_tabs_drawing() {
  if not visit.is_on { player.show_open() }
}

// Visits.

pub fn start_visit(parcel: Parcel, link_text: Str) {
  pointer.drop_press()
  visit.start(parcel, link_text)
  player.stop_at(0)
}

pub fn keep_visitor() {
  kept = copy showing.drawing
  replace_drawing(kept)
}

pub fn end_visit() {
  if not visit.is_on { return }
  visit.end()
  come_to_rest()
}
