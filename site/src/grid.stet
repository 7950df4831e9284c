// Finds the joints that were drawn near to one, by filing them under the squares of the sheet.
import ./point { Point }
import ./skeleton { Skeleton }

// Joints that are this close are near. It's the side of a square too, so nine squares hold them
// all.
const reach = 6.0

// A thinned search sees only this many joints in each square.
const thin_square = 8

pub type Grid { squares: Map<(Int, Int), List<Int>> }

pub fn Grid.new() -> Grid { Grid { squares: Map() } }

pub fn Grid.add(edit self, skeleton: Skeleton, joint: Int) {
  @squares.get_or_insert(square_of(skeleton.joints[joint].drawn), []).push(joint)
}

// If it's thinned, only the latest few joints in each square are looked at.
pub fn Grid.near(self, skeleton: Skeleton, joint: Int, is_thinned: Bool) -> List<Int> {
  spot = skeleton.joints[joint].drawn
  (column, row) = square_of(spot)
  var near = List<Int>()
  for x in column - 1..=column + 1 {
    for y in row - 1..=row + 1 {
      square = @squares.get((x, y)) else continue
      first = if is_thinned { max(square.size - thin_square, 0) } else { 0 }
      for at in first..square.size {
        if spot.distance_to(skeleton.joints[square[at]].drawn) <= reach { near.push(square[at]) }
      }
    }
  }

  near
}

fn square_of(spot: Point) -> (Int, Int) {
  ((spot.x / reach).floor().to_int_clamped(), (spot.y / reach).floor().to_int_clamped())
}
