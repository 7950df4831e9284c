// The drawing that's showing, which is a visitor's or else the sheet's, and the plant that it
// makes.
import ./drawing { Drawing }
import ./plant { Plant }
import ./visit
import ./work

pub live drawing = visit.visitor?.drawing else work.sheet
pub live is_blank = @drawing == Drawing {}

// There's nothing to hatch until there's both an egg and a stroke.
pub live plant = if @drawing.egg is some(egg) and not @drawing.strokes.is_empty() {
  usual = Plant(@drawing.strokes, egg)
  some(if @drawing.opens_in_order { usual.in_drawn_order() } else { usual })
} else {
  none
}

// A surprise isn't counted, pictured or sent on.
pub live known_plant = if visit.is_surprise { none } else { @plant }
