// Finds the places where a closed loop comes apart for coiling, so that they can be marked. A
// stroke that's a loop opens at its cut. A ring of several strokes, or a stroke that crosses
// itself, opens wherever two lines touch without being joined.
import ./point { Point }
import ./skeleton { Limb, Skeleton }
import ./stroke { is_closed }

// Lines whose middles are this close overlap on the sheet.
const contact_gap = 5.5

// A ring of this many bones or fewer is only a blot.
const smallest_ring = 12

// One mark serves for all the openings that are this close to it.
const mark_spacing = 14.0

// Two joints that lie together in the drawing, and apart in the egg.
pub data Opening { joint: Int, other: Int }

pub fn find_openings(skeleton: Skeleton) -> List<Opening> {
  claim every limb in skeleton.limbs { not is_closed(limb.branch.line) or result.has(cut_of(limb)) }

  var openings = skeleton.limbs.filter(limb => is_closed(limb.branch.line)).map(cut_of)
  for contact in find_contacts(skeleton) {
    spot = skeleton.joints[contact.joint].drawn
    is_marked = openings.any(it => skeleton.joints[it.joint].drawn.distance_to(spot) < mark_spacing)
    if not is_marked { openings.push(contact) }
  }

  openings
}

pub fn cut_of(limb: Limb) -> Opening {
  Opening { joint: limb.joint_at(0), other: limb.joint_at(limb.branch.line.size - 1) }
}

// Joints by the square of the sheet that they were drawn in.
type Grid = Map<(Int, Int), List<Int>>

fn cell_of(spot: Point) -> (Int, Int) {
  ((spot.x / contact_gap).floor().to_int_clamped(), (spot.y / contact_gap).floor().to_int_clamped())
}

fn find_contacts(skeleton: Skeleton) -> List<Opening> {
  var grid: Grid = Map()
  var contacts = List<Opening>()
  for limb in skeleton.limbs {
    grid.get_or_insert(cell_of(skeleton.joints[limb.first].drawn), []).push(limb.first)

    // A branch touches its parent all the way from its root to where they part, and that's no ring.
    var has_parted = false
    var was_touching = false
    for joint in limb.first + 1..limb.end() {
      if skeleton.joints[joint].parent == limb.first { (has_parted, was_touching) = (false, false) }
      neighbors = joints_near(grid, skeleton, joint)
      has_parted = has_parted or neighbors.all(other => other >= limb.first)
      other = if has_parted { nearest_stranger(skeleton, joint, neighbors) } else { none }
      if other is some(found) {
        note_contact(edit contacts, skeleton, Opening { joint, other: found }, was_touching)
      }

      was_touching = other is not none
      grid.get_or_insert(cell_of(skeleton.joints[joint].drawn), []).push(joint)
    }
  }

  contacts
}

// Two lines that touch for a stretch make one contact, which is where they come closest.
fn note_contact(edit contacts: List<Opening>, skeleton: Skeleton, contact: Opening, is_same: Bool) {
  if not is_same { return contacts.push(contact) }
  edit last = contacts[contacts.size - 1]
  if gap(skeleton, contact.joint, contact.other) < gap(skeleton, last.joint, last.other) {
    last = contact
  }
}

fn gap(skeleton: Skeleton, joint: Int, other: Int) -> F64 {
  skeleton.joints[joint].drawn.distance_to(skeleton.joints[other].drawn)
}

fn joints_near(grid: Grid, skeleton: Skeleton, joint: Int) -> List<Int> {
  (column, row) = cell_of(skeleton.joints[joint].drawn)
  var near = List<Int>()
  for x in column - 1..=column + 1 {
    for y in row - 1..=row + 1 {
      for other in grid.get((x, y)) else continue {
        if gap(skeleton, joint, other) <= contact_gap { near.push(other) }
      }
    }
  }

  near
}

fn nearest_stranger(skeleton: Skeleton, joint: Int, neighbors: [Int]) -> Int? {
  strangers = neighbors.filter(other => not are_close_kin(skeleton, joint, other))
  strangers.min_by(other => gap(skeleton, joint, other))
}

// Whether it's only a few bones from one to the other. A joint comes after its parent, so stepping
// back from the later of the two leads to where their lines meet.
fn are_close_kin(skeleton: Skeleton, joint: Int, other: Int) -> Bool {
  var later = max(joint, other), earlier = min(joint, other)
  for _ in 0..smallest_ring {
    parent: Int = skeleton.joints[later].parent
    if parent == earlier { return true }
    (later, earlier) = (max(parent, earlier), min(parent, earlier))
  }

  false
}
