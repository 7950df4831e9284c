// Which of the dialogs about the plant is open.
import ./studio

pub type Topic = plate | send

pub var shown: Topic? = none

pub fn open(topic: Topic) { @shown = topic }
pub fn close() { @shown = none }

// Another tab can take the plant away while one is open, and so can a visit.
task close_if_empty {
  run while @shown is not none and studio.known_plant is none

  close()
}
