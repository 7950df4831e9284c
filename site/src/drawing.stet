// What someone has drawn: the strokes, and the egg once it has been placed.
import ./point { Bounds, Point }
import ./stroke { SheetPoint, Stroke }

// These keep the page quick on a phone.
pub const most_strokes = 500
pub const most_points = 12_000

pub data Drawing { strokes: List<Stroke> = [], egg: SheetPoint? = none }
  where strokes.size <= most_strokes and point_count(strokes) <= most_points

fn point_count(strokes: [Stroke]) -> Int { strokes.sum(stroke => Int(stroke.points.size)) }

pub fn Drawing.bounds(self) -> Bounds {
  var bounds = Bounds.around(@egg else Point {}, 0.0)
  for stroke in @strokes { bounds = bounds.joined(Bounds.enclosing(stroke.points)) }
  bounds
}
