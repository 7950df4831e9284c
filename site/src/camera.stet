// Which part of the sheet a canvas shows.
import ./plant { Frame, Plant, Progress, grown, hatched }
import ./point { Bounds, Point }
import ./shell { Shell, share_between }

// However the canvas is shaped, it shows at least this far each way from the middle of the sheet.
const least_reach = 500.0

// The sheet's origin is at `origin` on the canvas, and one unit is `scale` pixels.
pub data Camera { origin: Point, scale: F64 }

// The closest view that has all of `bounds` in the middle of a canvas of this size.
pub fn Camera.fitting(bounds: Bounds, size: Point) -> Camera {
  scale = min(size.x / bounds.width(), size.y / bounds.height())
  Camera { origin: size * 0.5 - bounds.middle() * scale, scale }
}

pub fn Camera.point_under(self, pixel: Point) -> Point { (pixel - @origin) / @scale }

// What's shown while someone draws. It stays centered, so that drawing in view never moves the
// view, and it only widens for a drawing that was made in a window of another shape.
pub fn drawing_view(drawn: Bounds) -> Bounds {
  across = max(least_reach, max(-drawn.left, drawn.right))
  down = max(least_reach, max(-drawn.top, drawn.bottom))
  Bounds { left: -across, top: -down, right: across, bottom: down }
}

// What's shown while a plant hatches. It starts close to the egg, and draws back to the drawing's
// own view, or further if that's what it takes to keep every coil in sight.
pub fn hatching_view(plant: Plant, frame: Frame, progress: Progress, drawn: Bounds) -> Bounds {
  shell = Shell.around(plant)
  close = Bounds.around(shell.middle.blend(shell.top(), 0.15), shell.radius * 1.4 + 60.0)
  time = share_between(progress, hatched / 2, grown * 6 / 10)
  closeness = 1.0 - time * time * (3.0 - 2.0 * time)
  wide = drawing_view(drawn)
  margin = 40.0 * (1.0 - share_between(progress, grown * 8 / 10, grown))
  (wide + (close - wide) * closeness).joined(Bounds.enclosing(frame.places).widened(margin))
}
