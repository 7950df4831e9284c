// Finds the places where a closed loop comes apart for coiling, so that they can be marked. A
// stroke that's a loop opens at its cut. A ring of several strokes, or a stroke that crosses
// itself, opens wherever two lines touch without being joined.
import ./point { Point }
import ./skeleton { Limb, Skeleton }
import ./stroke { is_closed }

// Lines whose middles are this close overlap on the sheet.
const contact_gap = 5.5

// A ring of this many bones or fewer is only a blot.
const smallest_ring = 12

// One mark serves for all the openings that are this close to it.
const mark_spacing = 14.0

// Two joints that lie together in the drawing, and apart in the egg.
pub data Opening { joint: Int, other: Int }

pub fn find_openings(skeleton: Skeleton) -> List<Opening> {
  claim every limb in skeleton.limbs { not is_closed(limb.branch.line) or result.has(cut_of(limb)) }

  var openings = skeleton.limbs.filter(limb => is_closed(limb.branch.line)).map(cut_of)
  for contact in find_contacts(skeleton) {
    spot = skeleton.joints[contact.joint].drawn
    is_marked = openings.any(it => skeleton.joints[it.joint].drawn.distance_to(spot) < mark_spacing)
    if not is_marked { openings.push(contact) }
  }

  openings
}

pub fn cut_of(limb: Limb) -> Opening {
  Opening { joint: limb.joint_at(0), other: limb.joint_at(limb.branch.line.size - 1) }
}

// Joints by the square of the sheet that they were drawn in.
type Grid = Map<(Int, Int), List<Int>>

fn cell_of(spot: Point) -> (Int, Int) {
  ((spot.x / contact_gap).floor().to_int_clamped(), (spot.y / contact_gap).floor().to_int_clamped())
}

// A ring closes wherever a stroke meets a line that's apart from all that it was touching already.
// So a branch closes none by lying along its parent, and nor does a sharp corner. But a patch does,
// even if it's so short that it's still touching one side of a gap when it reaches the other.
fn find_contacts(skeleton: Skeleton) -> List<Opening> {
  var grid: Grid = Map()
  var contacts = List<Opening>()
  for limb in skeleton.limbs {
    var touched = List<Int>()

    // Where the stroke is now on the line that it last met, for as long as it stays beside it.
    var beside: Int? = none
    for joint in limb.first..limb.end() {
      neighbors = joints_near(grid, skeleton, joint)
      if joint == limb.first {
        touched = neighbors.filter(other => are_within(skeleton, joint, other, smallest_ring))
      } else if skeleton.joints[joint].parent != joint - 1 {
        (touched, beside) = (joints_near(grid, skeleton, limb.first), none)
      }

      if beside is some(last) {
        beside = follow(edit contacts, skeleton, joint, neighbors, last)
      }

      for other in lines_met(skeleton, joint, neighbors, touched) {
        contacts.push(Opening { joint, other })
        beside = other
      }

      touched = [joint] + neighbors
      grid.get_or_insert(cell_of(skeleton.joints[joint].drawn), []).push(joint)
    }
  }

  contacts
}

// The nearest joint of each line among the neighbors that's apart from those that were touched.
fn lines_met(skeleton: Skeleton, joint: Int, neighbors: [Int], touched: [Int]) -> List<Int> {
  var met = List<Int>()
  var strangers = apart_from(skeleton, touched, neighbors)
  while strangers.min_by(other => gap(skeleton, joint, other)) is some(nearest) {
    if not is_blot(skeleton, joint, nearest) { met.push(nearest) }
    strangers = apart_from(skeleton, [nearest], strangers)
  }

  met
}

// The joints that touch none of the known ones, even by way of each other.
fn apart_from(skeleton: Skeleton, take known: List<Int>, take joints: List<Int>) -> List<Int> {
  while not joints.is_empty() and not known.is_empty() {
    var reached = List<Int>(), left = List<Int>()
    for joint in joints {
      at = known.find_where(other => do_touch(skeleton, joint, other)) else {
        left.push(joint)
        continue
      }

      // The next joint is likely to touch the same one, which saves a search in a dense scribble.
      known.swap(0, at)
      reached.push(joint)
    }

    (known, joints) = (reached, left)
  }

  joints
}

// Two lines that touch for a stretch make one contact, which is where they come closest. This moves
// the last contact on if need be, and returns the joint that the stroke has now come beside.
fn follow(
  edit contacts: List<Opening>,
  skeleton: Skeleton,
  joint: Int,
  neighbors: [Int],
  beside: Int,
) -> Int? {
  line =
    neighbors.filter(it => are_within(skeleton, beside, it, 3) and not is_blot(skeleton, joint, it))
  other = try line.min_by(it => gap(skeleton, joint, it))
  edit last = contacts[contacts.size - 1]
  if gap(skeleton, joint, other) < gap(skeleton, last.joint, last.other) {
    last = Opening { joint, other }
  }

  other
}

fn do_touch(skeleton: Skeleton, joint: Int, other: Int) -> Bool {
  gap(skeleton, joint, other) <= contact_gap
}

fn gap(skeleton: Skeleton, joint: Int, other: Int) -> F64 {
  skeleton.joints[joint].drawn.distance_to(skeleton.joints[other].drawn)
}

fn joints_near(grid: Grid, skeleton: Skeleton, joint: Int) -> List<Int> {
  (column, row) = cell_of(skeleton.joints[joint].drawn)
  var near = List<Int>()
  for x in column - 1..=column + 1 {
    for y in row - 1..=row + 1 {
      for other in grid.get((x, y)) else continue {
        if do_touch(skeleton, joint, other) { near.push(other) }
      }
    }
  }

  near
}

// The gap between two joints that touch counts as two of their ring's bones.
fn is_blot(skeleton: Skeleton, joint: Int, other: Int) -> Bool {
  are_within(skeleton, joint, other, smallest_ring - 2)
}

// Whether it's at most this many bones from one to the other. A joint comes after its parent, so
// stepping back from the later of the two leads to where their lines meet.
fn are_within(skeleton: Skeleton, joint: Int, other: Int, bones: Int) -> Bool {
  var later = max(joint, other), earlier = min(joint, other)
  for _ in 0..bones {
    if later == earlier { return true }
    parent: Int = skeleton.joints[later].parent
    (later, earlier) = (max(parent, earlier), min(parent, earlier))
  }

  later == earlier
}
