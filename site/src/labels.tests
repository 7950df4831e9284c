// The page's controls that several tests' files aim at.
import test_tabs { role }

pub const sheet = role(:img, "The sheet")
pub const in_order = "Open in the order drawn"
pub const make_plate = "Make a botanical plate"
pub const send = "Send this egg"
pub const note_field = "A note, if you like"
pub const leave = "Back to my drawing"
