// Which part of the sheet a canvas shows.
import ./point { Bounds, Point }

// However the canvas is shaped, it shows at least this far each way from the middle of the sheet.
const least_reach = 500.0

// The sheet's origin is at `origin` on the canvas, and one unit is `scale` pixels.
pub data Camera { origin: Point, scale: F64 }

// The closest view that has all of `bounds` in the middle of a canvas of this size.
pub fn Camera.fitting(bounds: Bounds, size: Point) -> Camera {
  scale = min(size.x / bounds.width(), size.y / bounds.height())
  Camera { origin: size * 0.5 - bounds.middle() * scale, scale }
}

pub fn Camera.point_under(self, pixel: Point) -> Point { (pixel - @origin) / @scale }

// What's shown while someone draws. It stays centered, so that drawing in view never moves the
// view, and it only widens for a drawing that was made in a window of another shape.
pub fn drawing_view(drawn: Bounds) -> Bounds {
  across = max(least_reach, max(-drawn.left, drawn.right))
  down = max(least_reach, max(-drawn.top, drawn.bottom))
  Bounds { left: -across, top: -down, right: across, bottom: down }
}
