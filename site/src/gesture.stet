// A tool's trail across the sheet, and what that does to the drawing.
import ./drawing { Drawing }
import ./point { Bounds, Point }
import ./stroke { Stroke, evenly_spaced, snapped }

// A move of less than this is a tremor, or a mouse's whole pixels.
const least_move = 3.0
const eraser_reach = 12.0
const knife_reach = 60.0

// A quick hand leaves corners between the pointer's reports. At most this much is cut off each.
const most_rounding = 8.0

pub type Tool = pen | egg | eraser | knife

pub type Gesture { pub readonly tool: Tool, trail: List<Point> }
  claim @trail.size >= 1

pub fn Gesture.new(tool: Tool, start: Point) -> Gesture { Gesture { tool, trail: [start] } }

pub fn Gesture.end(self) -> Point { @trail[@trail.size - 1] }

pub fn Gesture.move_to(edit self, point: Point) {
  if point.distance_to(@end()) >= least_move { @trail.push(point) }
}

pub fn Gesture.stroke(self) -> Stroke { Stroke.along(rounded(rounded(@trail))) }

fn rounded(trail: [Point]) -> List<Point> {
  if trail.size < 3 { return trail }
  var smooth: List<Point> = [trail[0]]
  for i in 1..trail.size - 1 {
    for neighbor in [trail[i - 1], trail[i + 1]] {
      smooth.push(
        trail[i].blend(neighbor, min(0.25, most_rounding / trail[i].distance_to(neighbor)))
      )
    }
  }

  smooth + [trail[trail.size - 1]]
}

// For each stroke, whether the gesture has passed over it.
pub fn Gesture.touched(self, strokes: [Stroke]) -> List<Bool> {
  path = evenly_spaced(@trail)
  strokes.map(stroke => {
    bounds = Bounds.enclosing(stroke.points)
    path.any(spot => {
      bounds.distance_to(spot) <= eraser_reach
        and stroke.points.any(point => point.distance_to(spot) <= eraser_reach)
    })
  })
}

// The point of a loop that's nearest to the pointer, as the numbers of its stroke and of the point.
pub fn Gesture.cut_in(self, strokes: [Stroke]) -> (Size, Size)? {
  var cut: (Size, Size)? = none
  var nearest = knife_reach
  for number, stroke in strokes {
    if not stroke.is_loop() { continue }
    for i, point in stroke.points {
      if point.distance_to(@end()) < nearest {
        (cut, nearest) = (some((number, i)), point.distance_to(@end()))
      }
    }
  }

  cut
}

// The drawing once the pointer is lifted. It's none if there's no room for another stroke.
pub fn Gesture.applied_to(self, drawing: Drawing) -> Drawing? {
  changed = match @tool {
    :pen => try drawing.with_stroke(@stroke())
    :egg => Drawing { ..drawing, egg: snapped(@end()) }
    :eraser => drawing.without(@touched(drawing.strokes))
    :knife => {
      (number, point) = @cut_in(drawing.strokes) else return drawing
      drawing.with_cut(number, point)
    }
  }

  if changed == drawing { changed } else { Drawing { ..changed, is_specimen: false } }
}
