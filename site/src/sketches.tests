// Drawings for the other tests to use.
import math { pi }
import ./drawing { Drawing, most_strokes }
import ./lineage { find_family }
import ./parcel { Parcel }
import ./plant { Plant }
import ./point { Point }
import ./skeleton { Skeleton }
import ./stroke { Stroke }

pub fn at(x: Int, y: Int) -> Point { Point { x: F64(x), y: F64(y) } }

pub fn through(corners: [(Int, Int)]) -> Stroke { Stroke.along(corners.map(((x, y)) => at(x, y))) }

// A stem that rises 400 from the origin.
pub fn stem() -> Stroke { through([(0, 0), (0, -400)]) }

// A square loop that stands on the tip of the stem, and was begun at a top corner.
pub fn square() -> Stroke {
  through([(-40, -480), (40, -480), (40, -400), (-40, -400), (-40, -480)])
}

// The pointer's reports, about 5 degrees apart, as it goes clockwise round a circle that stands on
// the origin. It starts at (120, -120), and its radius goes evenly from 120 to `last_radius`.
pub fn circling(degrees: Int, last_radius: F64 = 120.0) -> List<Point> {
  moves = degrees.ceil_div(5)
  List.filled_by(moves + 1, i => {
    share = F64(i) / F64(moves)
    radius = 120.0 + (last_radius - 120.0) * share
    at(0, -120) + Point.toward(F64(degrees) * share * pi / 180.0) * radius
  })
}

// How far a line turns clockwise at one of its points, from -pi to pi.
pub fn angle_at(line: [Point], point: Int) -> F64 {
  (from, to) = (line[point] - line[point - 1], line[point + 1] - line[point])
  (from.x * to.y - from.y * to.x).atan2(from.x * to.x + from.y * to.y)
}

// A generated stroke. Its corners are on a coarse grid, so that strokes often touch, cross and lie
// on top of each other.
pub type Cell = Int where -6 <= it <= 6
pub data Scribble { start: (Cell, Cell), corners: List<(Cell, Cell)>, is_closed: Bool, cut: u8? }

pub fn on_grid(cell: (Cell, Cell)) -> Point { at(cell.0 * 20, cell.1 * 20) }

pub fn Scribble.stroke(self) -> Stroke {
  var cells = [@start] + @corners[..min(@corners.size, 4)]
  if @is_closed { cells.push(@start) }
  Stroke { ..Stroke.along(cells.map(on_grid)), cut: @cut.map(cut => Int(cut)) }
}

pub fn skeleton_of(strokes: [Stroke], egg: Point = Point {}) -> Skeleton {
  Skeleton(find_family(strokes, egg), egg)
}

pub fn plant_of(drawing: Drawing) -> Plant {
  Plant(drawing.strokes, drawing.egg else panic("no egg"))
}

// A stem with a twig, a ring on its tip and a dot beside it. The ring is cut on its right side.
pub fn lollipop() -> Drawing {
  ring =
    Stroke.along(List.filled_by(73, i => at(0, -60) + Point.toward(F64(i + 18) * pi / 36.0) * 60.0))
  cut = ring.points.find_where(point => point.distance_to(at(60, -60)) < 2.5)
  strokes = [
    through([(0, 400), (0, 0)]),
    through([(0, 200), (120, 100)]),
    Stroke { ..ring, cut },
    through([(200, 300)]),
  ]
  Drawing { strokes, egg: at(0, 400) }
}

pub fn lollipop_parcel() -> Parcel {
  note = "Für Zoë 🌱 <b>50% & #1</b>"
  Parcel { strokes: lollipop().strokes, egg: at(0, 400), ink: :foxfire, note }
}

// As many strokes and points as a sheet holds, in dashes that are spread all over it.
pub fn full_sheet() -> Drawing {
  strokes = List.filled_by(most_strokes, i => {
    start = at(390 * (i % 20) - 3990, 330 * (i / 20) - 3990)
    Stroke { points: List.filled_by(24, n => start + at(5 * n, 5 * (n % 2))), cut: 23 }
  })

  Drawing { strokes, egg: at(-4000, 4000) }
}

// A stem, and then its top, middle and low twigs.
pub fn comb() -> Drawing {
  twigs = [-300, 0, 300].map(y => through([(0, y), (200, y - 100)]))
  Drawing { strokes: [through([(0, 400), (0, -400)])] + twigs, egg: at(0, 400) }
}

// The comb's stem, and then 499 short twigs that start on it, in no order of height.
pub fn bristly_stem() -> Drawing {
  twigs = List.filled_by(most_strokes - 1, i => {
    y = 350 - i * 263 % 740
    through([(0, y), (if i % 2 == 0 { 40 } else { -40 }, y - 10)])
  })

  Drawing { ..comb(), strokes: [comb().strokes[0]] + twigs }
}

// The comb, and then a diamond on its stem and a loose dash.
pub fn trimmed_comb() -> Drawing {
  diamond = through([(0, -150), (-100, -250), (-200, -150), (-100, -50), (0, -150)])
  Drawing { ..comb(), strokes: comb().strokes + [diamond, through([(-100, 350), (-300, 350)])] }
}

// Drawings A to E are upright lines, from left to right.
pub fn own(letter: Char) -> Drawing {
  x = 50 * ("ABCDE".find(u8(letter)) else panic("there are five")) - 400
  Drawing { strokes: [through([(x, 300), (x, 0)])], egg: at(x, 300) }
}

// A stem and a twig in Cyanotype, with the note "Hi".
pub const two_stroke_link = "/#egg1.AQJIaQEBAgAVAQEBUgFQAVABUAFQAVABUAFQAVABUAFQAVABUAFQAVABUAFQAVABUAFQAAkBogZRAVEBUQFRAVEBUQFRAVEB.26b9372f"
