// The egg's shell: how it rocks, cracks down the middle and falls open.
import math { pi, tau }
import ./plant { Plant, Progress, hatched }
import ./point { Bounds, Point }

// The room between the coil and the shell, and how much taller than a circle the upper half is.
const lining = 10.0
const peak = 1.4

// The shell has split a little before the first coil stirs.
const starts_cracking = hatched * 3 / 10
const starts_falling = hatched * 8 / 10
const gone = hatched * 2

// `middle` and `radius` are those of the round lower half.
pub data Shell { middle: Point, radius: F64 }

pub fn Shell.around(plant: Plant) -> Shell {
  // Several stems from one egg coil over each other, so they need no more room than the largest.
  coil_radius = plant.coil.radii[1..].max() else 0.0
  radius = coil_radius * 1.04 + lining
  Shell { middle: plant.foot() - Point { y: coil_radius }, radius }
}

pub fn Shell.bottom(self) -> Point { @middle + Point { y: @radius } }
pub fn Shell.top(self) -> Point { @middle - Point { y: @radius * peak } }

// The edge from the bottom to the top, on the right if `side` is 1 and on the left if it's -1.
pub fn Shell.edge(self, side: F64) -> List<Point> {
  List.filled_by(33, i => {
    way = Point.toward(pi / 2.0 - pi * F64(i) / 32.0)
    @middle + Point { x: side * way.x, y: if way.y < 0.0 { way.y * peak } else { way.y } } * @radius
  })
}

// The zigzag that the shell splits along, from the top to the bottom.
pub fn Shell.crack(self) -> List<Point> {
  sways = [0.0, 0.07, -0.1, 0.13, -0.05, 0.16, -0.14, 0.06, -0.12, 0.1, -0.05, 0.0]
  List.filled_by(sways.size, i => {
    @top().blend(@bottom(), F64(i) / F64(sways.size - 1)) + Point { x: sways[i] * @radius }
  })
}

// How far over one half has fallen, as an angle about the shell's bottom.
pub fn tilt(side: F64, progress: Progress) -> F64 {
  side * 1.35 * (1.0 - (1.0 - fallen(progress)).powi(2))
}

// The halves wither as they fall, to this share of their size.
pub fn withered(progress: Progress) -> F64 { 1.0 - 0.7 * fallen(progress) }

// The angle that the whole egg has rocked to. It comes in two fits, and is level before it splits.
pub fn rocking(progress: Progress) -> F64 {
  time = share_between(progress, 0, starts_falling)
  if time >= 1.0 { return 0.0 }
  (0.05 + 0.07 * time) * (time * tau).sin().powi(2) * (time * tau * 4.0).sin()
}

pub fn cracked(progress: Progress) -> F64 {
  share_between(progress, starts_cracking, starts_falling)
}

pub fn fallen(progress: Progress) -> F64 { share_between(progress, starts_falling, gone) }

pub fn share_between(progress: Progress, from: Int, to: Int) -> F64 {
  (F64(progress - from) / F64(to - from)).clamp(0.0, 1.0)
}
