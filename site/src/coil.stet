// Rolls a skeleton up. Every bone is laid as a chord of a circle, whose radius depends on how much
// hangs from that bone. So the circles shrink from the egg toward every tip, and each one touches
// the one before it from the inside. Such circles are nested, which is what tucks a branch inside
// its parent's curl, and everything inside the first circle.
import math { pi, tau }
import ./point { Point }
import ./skeleton { Joints, Limb, Skeleton }

const tightest_radius = 3.0

// An arm that bends by more than this, in radians, goes on curling the way that it bends.
const strong_bend = 1.2

// An arm that leaves its parent at less than this angle just carries on the parent's curl.
const slight_angle = 0.35

// A thread of up to this many bones is only a slip of the hand.
const short_thread = 4

// For each joint: the length that hangs from it, the radius of its bone's circle, and how far the
// bone is bent from where it was drawn, relative to the bone before it.
pub data Coil { loads: List<F64>, radii: List<F64>, bends: List<F64> }

// Clockwise is 1, and the other way is -1.
type Hand = F64

type Room = F64 where 0.0 < it <= 5.0

// A bone that has been laid. `heading` is the way that its circle runs at its far end, and `turn`
// is the angle from how it was drawn.
data Laid { heading: F64, hand: Hand, turn: F64 }

pub fn Coil.new(skeleton: Skeleton) -> Coil {
  claim result.bends.size == skeleton.joints.size and result.radii.size == skeleton.joints.size

  // No circle is larger than the one before it, which it couldn't then lie inside.
  claim every i in 1..skeleton.joints.size {
    result.radii[i] <= result.radii[skeleton.joints[i].parent]
  }

  loads = skeleton.loads()
  room = room_per_length(loads[0])
  radii = loads.map(load => radius_for(load, room))
  prove every i in 1..skeleton.joints.size { radii[i] <= radii[skeleton.joints[i].parent] } by {
    less_load_is_tighter(loads[i], loads[skeleton.joints[i].parent], room)
  }

  // Heading right and curling counterclockwise puts the first circle straight above the egg's foot.
  var laid: List<Laid> = [Laid { heading: 0.0, hand: -1.0, turn: 0.0 }]
  for limb in skeleton.limbs { lay_limb(edit laid, skeleton, limb, radii) }
  bends =
    List.filled_by(skeleton.joints.size, i => laid[i].turn - laid[skeleton.joints[i].parent].turn)
  Coil { loads, radii, bends }
}

// The area that each unit of length takes up in a coil, over pi. A sparse drawing is wound loosely
// so that its turns can be seen, and a dense one tightly so that its egg fits on the sheet.
fn room_per_length(whole_length: F64) -> Room { 4.5 * (500.0 / max(whole_length, 500.0)).pow(0.42) }

fn radius_for(load: F64, room: Room) -> F64 {
  (tightest_radius * tightest_radius + room * load).sqrt()
}

proof fn less_load_is_tighter(less: F64, more: F64, room: Room) {
  require 0.0 <= less <= more

  claim radius_for(less, room) <= radius_for(more, room)

  prove 0.0 <= room * less <= room * more
}

fn lay_limb(edit laid: List<Laid>, skeleton: Skeleton, limb: Limb, radii: [F64]) {
  base = laid[limb.attachment]
  is_thread_short = limb.first - limb.thread < short_thread
  var hand = base.hand
  for i in limb.thread..limb.end() {
    parent = skeleton.joints[i].parent
    var near = laid[parent].turn
    if parent == limb.first {
      hand = hand_of(arm_from(limb, i), direction_at(skeleton, limb), base.hand)

      // A short thread may point anywhere. An arm that went by it could swing the long way round.
      if is_thread_short { near = base.turn }
    }

    laid.push(lay_bone(skeleton.bone(i), radii[i], hand, laid[parent], near))
  }
}

// Of the turns that put the bone on its circle, this picks the one that's closest to `near`.
fn lay_bone(bone: Point, radius: F64, hand: Hand, before: Laid, near: F64) -> Laid {
  // To curl the other way and stay in the same circle, a bone has to set off backward.
  start = if hand == before.hand { before.heading } else { before.heading + pi }
  half_sweep = hand * min(bone.length() / (2.0 * radius), 1.0).asin()
  turn = if bone.length() == 0.0 {
    near
  } else {
    near + wrapped(start + half_sweep - bone.angle() - near)
  }

  Laid { heading: start + 2.0 * half_sweep, hand, turn }
}

// The points from a limb's root to a tip, for the arm that begins with this joint.
fn arm_from(limb: Limb, joint: Int) -> List<Point> {
  line = limb.branch.line
  root = limb.branch.root
  is_forward = root + 1 < line.size and joint == limb.joint_at(root + 1)
  if is_forward { line[root..].map(point => point) } else { line[..root + 1].reversed() }
}

// The way that a limb's parent is growing where they join. What grows from the egg is taken to
// rise.
fn direction_at(skeleton: Skeleton, limb: Limb) -> F64 {
  if limb.attachment == 0 { -pi / 2.0 } else { skeleton.bone(limb.attachment).angle() }
}

// A fairly straight arm curls toward its parent's tip, so a pair of them mirror each other.
fn hand_of(arm: [Point], parent_direction: F64, parent_hand: Hand) -> Hand {
  var bend = 0.0
  for i in 2..arm.size {
    bend += wrapped((arm[i] - arm[i - 1]).angle() - (arm[i - 1] - arm[i - 2]).angle())
  }

  if bend.abs() > strong_bend { return bend.sign() }
  angle = wrapped((arm[min(arm.size - 1, 6)] - arm[0]).angle() - parent_direction)
  if angle.abs() < slight_angle { parent_hand } else { -angle.sign() }
}

// The same angle, between -pi and pi.
fn wrapped(angle: F64) -> F64 { angle - tau * (angle / tau).round() }

// Whether each bone is turned as far as the one that it hangs from, and then by its joint's share
// of its bend. The egg isn't turned.
pub spec fn Coil.is_bent_by(self, curls: [F64], joints: Joints, turns: [F64]) -> Bool {
  opaque

  require curls.size == joints.size, turns.size == joints.size, @bends.size == joints.size

  turns[0] == 0.0 and every i in 1..joints.size {
    carried = turns[joints[i].parent]
    identical(turns[i], if curls[i] == 0.0 { carried } else { carried + @bends[i] * curls[i] })
  }
}

// How far each bone is turned from how it was drawn, when each joint has this share of its bend.
pub fn Coil.turns(self, skeleton: Skeleton, curls: [F64]) -> List<F64> {
  require curls.size == skeleton.joints.size, @bends.size == skeleton.joints.size

  claim result.size == skeleton.joints.size
  claim @is_bent_by(curls, skeleton.joints, result)
  claim if every curl in curls { curl == 0.0 } {
    every turn in result { turn == 0.0 }
  }

  var turns: List<F64> = [0.0]
  for i in 1..skeleton.joints.size {
    carried = turns[skeleton.joints[i].parent]
    turns.push(if curls[i] == 0.0 { carried } else { carried + @bends[i] * curls[i] })
  }

  turns
}
