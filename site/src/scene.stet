// Paints all that's on the sheet now, in the sheet's own units.
import browser
import ./gesture { Gesture }
import ./inks { Palette }
import ./paint_details { paint_beads_at }
import ./paint_egg { paint_hatchling, paint_small_egg }
import ./paint_plant { paint_line }
import ./player
import ./pointer
import ./showing

const pencil_width = 3.5

pub fn paint_scene(pen: CanvasRenderingContext2D, palette: Palette) {
  pen.line_cap = :round
  pen.line_join = :round
  if showing.plant is some(plant) and player.frame is some(frame) {
    paint_hatchling(pen, plant, frame, player.playback.progress, palette)
  } else {
    // The strokes stay plain until an egg brings them to life.
    pen.stroke_style = palette.ink.css()
    for stroke in showing.drawing.strokes { paint_line(pen, stroke.points, pencil_width) }
    if showing.drawing.egg is some(egg) { paint_small_egg(pen, egg, palette) }
  }

  if pointer.acting_gesture is some(gesture) { paint_gesture(pen, gesture, palette) }
}

// Shows what lifting the pointer would do.
fn paint_gesture(pen: CanvasRenderingContext2D, gesture: Gesture, palette: Palette) {
  match gesture.tool {
    :pen => {
      pen.stroke_style = palette.ink.css()
      paint_line(pen, gesture.stroke().points, pencil_width)
    }
    :egg => paint_small_egg(pen, gesture.end(), palette)
    :eraser => {
      pen.stroke_style = palette.bead.css(0.6)
      for i, is_touched in gesture.touched(showing.drawing.strokes) {
        if is_touched { paint_line(pen, showing.drawing.strokes[i].points, 12.0) }
      }
    }
    :knife => if gesture.cut_in(showing.drawing.strokes) is some((stroke, point)) {
      paint_beads_at(pen, [showing.drawing.strokes[stroke].points[point]], 9.0, palette)
    }
  }
}
