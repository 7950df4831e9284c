// Ready-made drawings. They're only strokes and an egg, so the page has to work out their families
// just as it does for anyone else's. Each seed gives a different individual.
import math { pi }
import random { Rng }
import ./drawing { Drawing }
import ./point { Point }
import ./stroke { Stroke, on_sheet }

const up = -pi / 2.0
const ground = Point { y: 430.0 }

pub table Specimen | label: Str {
  fern             | "Fern"
}

pub fn Specimen.drawing(self, seed: Int) -> Drawing {
  var rng = random.new(seed)
  trails = match self {
    :fern => fern(edit rng)
  }

  Drawing { strokes: trails.map(trail => Stroke.along(trail)), egg: on_sheet(ground) }
}

type Trail = List<Point>

// A curve that turns by `bend` in all, mostly near its end, as a growing shoot does.
data Shoot { start: Point, heading: F64, length: F64, bend: F64 }

fn Shoot.heading_at(self, share: F64) -> F64 { @heading + @bend * share * (0.4 + 0.6 * share) }

fn Shoot.trail_to(self, share: F64) -> Trail {
  var trail: Trail = [@start]
  for i in 0..48 {
    heading = @heading_at(share * (F64(i) + 0.5) / 48.0)
    trail.push(trail[i] + Point.toward(heading) * (@length * share / 48.0))
  }

  trail
}

fn Shoot.trail(self) -> Trail { @trail_to(1.0) }
fn Shoot.point_at(self, share: F64) -> Point { @trail_to(share)[48] }

// A shoot that leaves this one at an angle, `share` of the way along it.
fn Shoot.offshoot(self, share: F64, angle: F64, length: F64, bend: F64) -> Shoot {
  Shoot { start: @point_at(share), heading: @heading_at(share) + angle, length, bend }
}

fn between(edit rng: Rng, low: F64, high: F64) -> F64 { low + (high - low) * rng.float() }

fn either_side(edit rng: Rng) -> F64 {
  if rng.chance(0.5) { 1.0 } else { -1.0 }
}

fn fern(edit rng: Rng) -> List<Trail> {
  lean = either_side(edit rng) * between(edit rng, 0.45, 0.8)
  stem = Shoot { start: ground, heading: up - lean * 0.25, length: 900.0, bend: lean }
  var trails: List<Trail> = [stem.trail()]
  for i in 0..20 {
    side = if i % 2 == 0 { 1.0 } else { -1.0 }
    height = F64(i) / 20.0
    length = (24.0 + 330.0 * (1.0 - height).pow(1.15)) * between(edit rng, 0.94, 1.04)
    share = 0.2 + 0.79 * height * (1.3 - 0.3 * height)
    trails.append(pinna(stem.offshoot(share, side * (1.35 - 0.4 * height), length, -side * 0.45)))
  }

  trails
}

// One of a fern's side branches, with its own two rows of leaflets.
fn pinna(rib: Shoot) -> List<Trail> {
  var trails: List<Trail> = [rib.trail()]
  count = ((rib.length - 30.0) / 11.0).to_int_clamped(0)
  for i in 0..count {
    side = if i % 2 == 0 { 1.0 } else { -1.0 }
    along = 26.0 + 11.0 * F64(i)
    length = 6.0 + 1.9 * (rib.length - along).sqrt()
    trails.push(rib.offshoot(along / rib.length, side * 1.0, length, -side * 0.5).trail())
  }

  trails
}
