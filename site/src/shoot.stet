// The curves that the specimens are drawn with.
import math { pi }
import ./point { Point }

const segments = 48

pub type Trail = List<Point>

// A curve that turns by `bend` in all, mostly near its end, as a growing shoot does.
pub data Shoot { start: Point, heading: F64, length: F64, bend: F64 }

fn Shoot.heading_at(self, share: F64) -> F64 { @heading + @bend * share * (0.4 + 0.6 * share) }

fn Shoot.trail_to(self, share: F64) -> Trail {
  var trail: Trail = [@start]
  for i in 0..segments {
    heading = @heading_at(share * (F64(i) + 0.5) / F64(segments))
    trail.push(trail[i] + Point.toward(heading) * (@length * share / F64(segments)))
  }

  trail
}

pub fn Shoot.trail(self) -> Trail { @trail_to(1.0) }

// A shoot that leaves this one at an angle, `share` of the way along it.
pub fn Shoot.offshoot(self, share: F64, angle: F64, length: F64, bend: F64) -> Shoot {
  Shoot { start: @trail_to(share)[segments], heading: @heading_at(share) + angle, length, bend }
}

// The closed outline of a pointed leaf that has this shoot for its midrib.
pub fn Shoot.leaf(self, width: F64) -> Trail {
  rib = @trail()
  halves = [1.0, -1.0].map(side => {
    List.filled_by(rib.size, i => {
      share = F64(i) / F64(segments)
      across = Point.toward(@heading_at(share) + side * pi / 2.0)
      rib[i] + across * (width / 2.0 * (pi * share.pow(0.7)).sin())
    })
  })

  halves[0] + halves[1].reversed()
}

// The closed outline of a dome that rests on the start of this shoot, and is as tall as it's long.
pub fn Shoot.cap(self, width: F64) -> Trail {
  (up, across) = (Point.toward(@heading), Point.toward(@heading + pi / 2.0))
  List.filled_by(segments + 1, i => {
    way = Point.toward(2.0 * pi * F64(i) / F64(segments) - pi / 2.0)
    rise = if way.y > 0.0 { 0.15 + 0.85 * way.y } else { 0.15 * (1.0 + way.y) }
    @start + across * (way.x * width / 2.0) + up * (@length * (rise - 0.3 * way.x.powi(4)))
  })
}
