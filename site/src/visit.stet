// The egg that's visiting, if there is one. It's never saved, and only covers the sheet.
import ./address
import ./drawing { Drawing }
import ./inks { Ink }
import ./parcel { Parcel }

// `link_text` is "" if the egg came in a file.
pub data Visitor {
  drawing: Drawing,
  ink: Ink,
  note: Text,
  link_text: Text,
  is_surprise: Bool = true,
}

pub var visitor: Visitor? = none
pub live is_on = @visitor is not none

// It's a surprise until it has first unfolded.
pub live is_surprise = @visitor?.is_surprise else false

pub fn start(parcel: Parcel, link_text: Str) {
  @visitor = Visitor { drawing: parcel.drawing(), ink: parcel.ink, note: parcel.note, link_text }
  address.set_egg_text(link_text)
}

pub fn end_surprise() {
  if edit @visitor is some(visitor) { visitor.is_surprise = false }
}

pub fn pick_ink(ink: Ink) {
  if edit @visitor is some(visitor) { visitor.ink = ink }
}

pub fn end() {
  @visitor = none
  address.set_egg_text("")
}
