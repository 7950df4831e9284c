// Drawings for the other tests to use.
import ./lineage { find_family }
import ./point { Point }
import ./skeleton { Skeleton }
import ./stroke { Stroke }

pub fn at(x: Int, y: Int) -> Point { Point { x: F64(x), y: F64(y) } }

pub fn through(corners: [(Int, Int)]) -> Stroke { Stroke.along(corners.map(((x, y)) => at(x, y))) }

// A stem that rises 400 from the origin.
pub fn stem() -> Stroke { through([(0, 0), (0, -400)]) }

// A square loop that stands on the tip of the stem, and was begun at a top corner.
pub fn square() -> Stroke {
  through([(-40, -480), (40, -480), (40, -400), (-40, -400), (-40, -480)])
}

// A generated stroke. Its corners are on a coarse grid, so that strokes often touch, cross and lie
// on top of each other.
pub type Cell = Int where -6 <= it <= 6
pub data Scribble { start: (Cell, Cell), corners: List<(Cell, Cell)>, is_closed: Bool, cut: u8? }

pub fn on_grid(cell: (Cell, Cell)) -> Point { at(cell.0 * 20, cell.1 * 20) }

pub fn Scribble.stroke(self) -> Stroke {
  var cells = [@start] + @corners[..min(@corners.size, 4)]
  if @is_closed { cells.push(@start) }
  Stroke { ..Stroke.along(cells.map(on_grid)), cut: @cut.map(cut => Int(cut)) }
}

pub fn skeleton_of(strokes: [Stroke], egg: Point = Point {}) -> Skeleton {
  Skeleton(find_family(strokes, egg), egg)
}
