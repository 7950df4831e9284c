// Which dialog is open, and the frame that each is drawn in.
import widgets/dialog
import ./doubles
import ./showing

pub type Topic = plate | send

pub var shown: Topic? = none

pub fn open(topic: Topic) { @shown = topic }
pub fn close() { @shown = none }

// Another tab can take the plant away while one is open, and so can a visit.
task close_if_empty {
  run while @shown is not none and showing.known_plant is none

  close()
}

// A dialog keeps its presses from the page, so its frame has to tell doubles.stet of them.
pub view DialogFrame(children: view(), ...dialog) {
  <dialog.Dialog
    ...
    on.close={close()}
    on.pointerdown={doubles.note_press(event)}
    on.pointerup={doubles.note_lift(event)}
  >
    children()
  </dialog.Dialog>
}
