// The page's state: the drawing or a visiting egg, the plant that it makes, and how far that has
// unfolded.
import storage
import extra/undo { History }
import widgets/toasts
import ./address
import ./drawer { Drawer }
import ./drawing { Drawing }
import ./gesture { Gesture, Tool }
import ./inks { Ink }
import ./parcel { Parcel }
import ./plant { Plant, Progress, grown }
import ./playback { Playback }
import ./point { Point }
import ./press { Press }
import ./specimens { Specimen }

live saved = storage.slot("drawing", Specimen.fern.drawing(1), on.outside_change: forget_history())

// A visit is never saved, and only covers the sheet. `link_text` is "" if the egg came in a file.
pub data Visit { drawing: Drawing, ink: Ink, note: Text, link_text: Text, is_surprise: Bool = true }

pub var visit: Visit? = none
pub live is_visiting = @visit is not none

// The drawing that's showing.
pub live drawing = @visit?.drawing else @saved.value

live saved_drawer = storage.slot("drawer", Drawer {}, on.outside_change: @history.clear())
pub live drawer = @saved_drawer.value

// All that Undo puts back. Most steps leave the drawer alone, and so can share one copy of it.
data Work { drawing: Drawing, drawer: Frozen<Drawer> }

live shared_drawer = Frozen.of(@drawer)
live work = Work { drawing: @saved.value, drawer: @shared_drawer }

var history = History<Work>.new(max_steps: 100)
pub live can_undo = not @is_visiting and @history.can_undo()
pub live can_redo = not @is_visiting and @history.can_redo()

// There's nothing to hatch until there's both an egg and a stroke.
pub live plant = if @drawing.egg is some(egg) and not @drawing.strokes.is_empty() {
  usual = Plant(@drawing.strokes, egg)
  some(if @drawing.opens_in_order { usual.in_drawn_order() } else { usual })
} else {
  none
}

// A visiting egg isn't counted, pictured or sent on until it has first unfolded.
pub live is_surprise = @visit?.is_surprise else false
pub live known_plant = if @is_surprise { none } else { @plant }

pub var playback = opening_playback()
pub live frame = @plant.map(plant => plant.frame(@playback.progress))

pub var tool = Tool.pen
var held: Press? = none
pub live is_down = @held is not none

// What lifting the pointer would do.
pub live acting_gesture = if @held is some(press) and not press.is_idle() {
  some(press.gesture)
} else {
  none
}

pub live is_blank = @drawing == Drawing {}

// A drawing arrives in its egg and hatches, unless the reader has asked for less motion.
fn opening_playback() -> Playback {
  if @plant is none or Window.matches_media("(prefers-reduced-motion: reduce)") {
    return Playback {}
  }

  Playback { progress: 0, motion: :unfolding }
}

pub fn play_or_pause() {
  if @plant is none { return }
  drop_press()
  @playback.toggle()
}

pub fn scrub_to(progress: Int) {
  if @plant is none { return }
  drop_press()
  @playback = Playback { progress: progress.clamp(0, grown) }
  reveal_if_grown()
}

fn reveal_if_grown() {
  if @playback.progress == grown and edit @visit is some(visit) { visit.is_surprise = false }
}

pub fn start_visit(parcel: Parcel, link_text: Str) {
  drop_press()
  @visit = Visit { drawing: parcel.drawing(), ink: parcel.ink, note: parcel.note, link_text }
  @playback = Playback { progress: 0 }
  address.set_egg_text(link_text)
}

pub fn ink_visit(ink: Ink) {
  if edit @visit is some(visit) { visit.ink = ink }
}

pub fn keep_visitor() {
  kept = copy @drawing
  replace_drawing(kept)
}

pub fn end_visit() {
  if not @is_visiting { return }
  @visit = none
  show_drawing()
  address.set_egg_text("")
}

pub fn pick_tool(tool: Tool) {
  if @is_visiting { return }
  @tool = tool
  show_drawing()
}

pub live can_choose_order = not @is_visiting and @plant is not none

pub fn open_in_order(is_on: Bool) {
  if not @can_choose_order { return }
  change_drawing(Drawing { ..@drawing, opens_in_order: is_on, is_specimen: false })
}

pub fn start_new_sheet() {
  replace_drawing(Drawing {})
  @tool = :pen
}

pub fn hatch_specimen(specimen: Specimen) {
  replace_drawing(specimen.drawing(Random.below(1_000_000)))
  @playback = opening_playback()
}

pub fn press(id: Int, point: Point, pixel: Point, is_second: Bool) {
  if @is_visiting or (@is_down and not is_held_by(id)) { return }
  is_blind = is_second or @playback != Playback {}
  @held = Press(id, Gesture(@tool, point), pixel, is_blind)

  // The second press of a double doesn't even stop the hatching, while it's only a tap.
  if not is_second { @playback = Playback {} }
}

pub fn move(id: Int, point: Point, pixel: Point) {
  if is_held_by(id) and edit @held is some(held) {
    was_tap = held.is_tap
    held.move_to(point, pixel)
    if was_tap and not held.is_tap { @playback = Playback {} }
  }
}

// Returns the press that has ended, if it was this pointer's.
pub fn lift(id: Int) -> Press? {
  if is_held_by(id) { @held.take() } else { none }
}

// Does what a press that has ended asks for, and returns whether that changed the drawing.
pub fn apply(press: Press) -> Bool {
  if press.is_idle() { return false }
  changed = press.gesture.applied_to(@drawing) else {
    toasts.show("The egg can't hold that stroke. Erase something to make room.", kind: :warning)
    return false
  }

  if press.gesture.tool == :egg { @tool = :pen }
  change_drawing(changed)
}

pub fn lose(id: Int) {
  if is_held_by(id) { drop_press() }
}

pub fn drop_press() { @held = none }

fn is_held_by(id: Int) -> Bool { @held?.pointer_id == id }

fn show_drawing() {
  drop_press()
  @playback = Playback {}
}

pub fn replace_drawing(other: Drawing) {
  end_visit()
  show_drawing()
  leaving = copy @drawing

  // The drawer that's saved may be newer than the one that this tab has heard of.
  before = @saved_drawer.change(it => {
    found = Work { drawing: leaving, drawer: Frozen.of(it) }
    it.swap(leaving, other)
    found
  })

  if other != leaving { @saved.set(other) }
  if @work != before { @history.record(before) }
}

fn change_drawing(changed: Drawing) -> ignorable Bool {
  show_drawing()
  if changed == @drawing { return false }
  @history.record(@work)
  @saved.set(changed)
  true
}

// In the middle of a press, it's the press that's undone.
pub fn undo() {
  if @is_visiting { return }
  if @is_down { return drop_press() }
  show_drawing()
  var earlier = copy @work
  if @history.undo(edit earlier) { restore(earlier) }
}

pub fn redo() {
  if @is_visiting { return }
  show_drawing()
  var later = copy @work
  if @history.redo(edit later) { restore(later) }
}

fn restore(work: Work) {
  if work.drawer.value != @drawer { @saved_drawer.set(work.drawer.value) }
  @saved.set(work.drawing)
}

// Another tab has changed the drawing, and Undo would throw its work away.
fn forget_history() {
  @history.clear()
  if not @is_visiting { @playback = Playback {} }
}

task play {
  run while @playback.is_moving()

  var last_frame = await Window.next_frame()
  loop {
    now = await Window.next_frame()

    // A hidden tab gets no frames, so a long gap counts as a short one.
    @playback.advance(min(now - last_frame, 100.0), @plant?.schedule.duration else 0)
    reveal_if_grown()
    last_frame = now
  }
}
