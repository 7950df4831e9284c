// Ready-made drawings. They're only strokes and an egg, so the page has to work out their families
// just as it does for anyone else's. Each seed gives a different individual.
import math { pi }
import random { Rng }
import ./drawing { Drawing }
import ./point { Point }
import ./shoot { Shoot, Trail }
import ./stroke { Stroke, snapped }

const up = -pi / 2.0
const ground = Point { y: 430.0 }

pub table Specimen | label: Str {
  fern             | "Fern"
  toadstools       | "Fungus"
  vine             | "Vine"
  umbel            | "Umbel"
}

pub fn Specimen.drawing(self, seed: Int) -> Drawing {
  var rng = random.new(seed)
  trails = match self {
    :fern => fern(edit rng)
    :toadstools => toadstools(edit rng)
    :vine => vine(edit rng)
    :umbel => umbel(edit rng)
  }

  strokes = trails.map(trail => Stroke.along(trail))
  Drawing { strokes, egg: snapped(ground), is_specimen: true }
}

fn between(edit rng: Rng, low: F64, high: F64) -> F64 { low + (high - low) * rng.float() }

fn either_side(edit rng: Rng) -> F64 {
  if rng.chance(0.5) { 1.0 } else { -1.0 }
}

fn fern(edit rng: Rng) -> List<Trail> {
  lean = either_side(edit rng) * between(edit rng, 0.45, 0.8)
  stem = Shoot { start: ground, heading: up - lean * 0.25, length: 900.0, bend: lean }
  var trails: List<Trail> = [stem.trail()]
  for i in 0..20 {
    side = if i % 2 == 0 { 1.0 } else { -1.0 }
    height = F64(i) / 20.0
    length = (24.0 + 330.0 * (1.0 - height).pow(1.15)) * between(edit rng, 0.94, 1.04)
    share = 0.2 + 0.79 * height * (1.3 - 0.3 * height)
    trails.append(pinna(stem.offshoot(share, side * (1.35 - 0.4 * height), length, -side * 0.45)))
  }

  trails
}

// One of a fern's side branches, with its own two rows of leaflets.
fn pinna(rib: Shoot) -> List<Trail> {
  var trails: List<Trail> = [rib.trail()]
  count = ((rib.length - 30.0) / 11.0).to_int_clamped(0)
  for i in 0..count {
    side = if i % 2 == 0 { 1.0 } else { -1.0 }
    along = 26.0 + 11.0 * F64(i)
    length = 6.0 + 1.9 * (rib.length - along).sqrt()
    trails.push(rib.offshoot(along / rib.length, side * 1.0, length, -side * 0.5).trail())
  }

  trails
}

fn toadstools(edit rng: Rng) -> List<Trail> {
  side = either_side(edit rng)
  var trails = List<Trail>()
  for (lean, length) in [(0.1, 700.0), (-0.6, 520.0), (0.85, 460.0), (-1.45, 340.0), (1.6, 330.0)] {
    stem = Shoot {
      start: ground,
      heading: up + side * lean,
      length: length * between(edit rng, 0.94, 1.04),
      bend: -side * lean * between(edit rng, 0.6, 0.8),
    }

    trails.append(toadstool(stem, edit rng))
  }

  trails
}

// A stem with a cap, ribs that fan out inside the cap, and a frill below it.
fn toadstool(stem: Shoot, edit rng: Rng) -> List<Trail> {
  height = stem.length * between(edit rng, 0.19, 0.22)
  var trails: List<Trail> = [stem.trail(), stem.offshoot(1.0, 0.0, height, 0.0).cap(height * 2.3)]
  for angle in [-1.2, -0.7, -0.23, 0.23, 0.7, 1.2] {
    trails.push(stem.offshoot(1.0, angle, height * 0.8, angle * 0.5).trail())
  }

  for side in [-1.0, 1.0] {
    trails.push(stem.offshoot(0.84, side * 2.7, height * 0.45, -side * 1.6).trail())
  }

  trails
}

fn vine(edit rng: Rng) -> List<Trail> {
  first_side = either_side(edit rng)
  lean = first_side * between(edit rng, 0.5, 0.8)
  stem = Shoot { start: ground, heading: up - lean * 0.35, length: 740.0, bend: lean }
  var trails: List<Trail> = [stem.trail()]
  for i in 0..6 {
    side = if i % 2 == 0 { first_side } else { -first_side }
    (share, size) = (0.14 + 0.145 * F64(i), (1.0 - 0.08 * F64(i)) * between(edit rng, 0.92, 1.05))
    stalk = stem.offshoot(share, side * 0.8, 150.0 * size, side * 0.4)
    trails.push(stalk.trail())
    trails.append(veined_leaf(stalk.offshoot(1.0, 0.0, 250.0 * size, side * 0.5)))
    if i % 3 != 1 {
      trails.push(tendril(stem.offshoot(share, -side * 1.1, 70.0 * size, -side * 0.2)))
    }
  }

  trails + veined_leaf(stem.offshoot(1.0, 0.0, 140.0, lean))
}

fn tendril(stalk: Shoot) -> Trail {
  stalk.trail() + stalk.offshoot(1.0, 0.0, stalk.length * 2.6, stalk.bend.sign() * 8.0).trail()
}

fn veined_leaf(rib: Shoot) -> List<Trail> {
  var trails: List<Trail> = [
    rib.leaf(rib.length * 0.56),
    Shoot { ..rib, length: rib.length * 0.82, bend: rib.bend * 0.74 }.trail(),
  ]
  for share in [0.15, 0.33, 0.51] {
    for side in [-1.0, 1.0] {
      trails.push(
        rib.offshoot(share, side * 0.95, rib.length * (0.29 - 0.2 * share), -side * 0.5).trail()
      )
    }
  }

  trails
}

fn umbel(edit rng: Rng) -> List<Trail> {
  side = either_side(edit rng)
  stem = Shoot { start: ground, heading: up - side * 0.12, length: 570.0, bend: side * 0.3 }
  bough = stem.offshoot(0.22, -side * 0.95, 300.0, side * 0.6)
  frond = stem.offshoot(0.12, side * 0.8, 340.0, side * 0.6)
  rays(stem, 9, 250.0, edit rng) + rays(bough, 5, 105.0, edit rng) + pinna(frond)
}

// A stem that ends in a fan of rays, each of which ends in a small fan of its own.
fn rays(stem: Shoot, count: Int, length: F64, edit rng: Rng) -> List<Trail> {
  var trails: List<Trail> = [stem.trail()]
  for i in 0..count {
    angle = 0.34 * (F64(i) - F64(count - 1) / 2.0) * (1.0 + 12.0 / length)
    ray = stem.offshoot(1.0, angle, length * between(edit rng, 0.88, 1.08), -angle * 0.4)
    trails.push(ray.trail())
    for spread in [-1.0, -0.5, 0.0, 0.5, 1.0] {
      trails.push(
        ray.offshoot(1.0, spread, length * between(edit rng, 0.17, 0.22), -spread * 0.7).trail()
      )
    }
  }

  trails
}
