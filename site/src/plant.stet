// A drawing that's ready to hatch, and each frame of its unfolding. The brief's rules come together
// here, as claims about the frames that the page paints.
import ./beads { find_beads }
import ./coil { Coil }
import ./contacts { Contact, is_contact }
import ./lineage { find_family, is_cut_as_asked }
import ./order { are_in_turn, in_turns, is_only_later, is_older_line }
import ./point { Point }
import ./pose { is_bone_kept, is_bone_turned, keeps_length, pose }
import ./skeleton { Joint, Joints, Limb, Skeleton, hangs_within, is_built, is_tethered }
import ./stroke { SheetPoint, Stroke, step }
import ./timing { Delay, Schedule, curl_at, opening_time }

part proofs/plant

// The egg rocks and cracks from 0 until `hatched`, and the coils open from then until `grown`.
pub const hatched = 14_000
pub const grown = 100_000
pub type Progress = Int where 0 <= it <= grown

pub type Plant {
  pub readonly skeleton: Skeleton,
  pub readonly coil: Coil,
  pub readonly schedule: Schedule,
  pub readonly beads: List<Contact>,
}
  claim @schedule.suits(@skeleton.joints)
  claim @coil.bends.size == @skeleton.joints.size

pub fn Plant.new(strokes: [Stroke], egg: SheetPoint) -> Plant {
  // Each stroke is one limb, which has the stroke's own points.
  spec limbs = result.skeleton.limbs
  claim limbs.size == strokes.size
  claim every limb in limbs {
    limb.branch.stroke < strokes.size and strokes[limb.branch.stroke].is_traced_by(limb.branch.line)
  }

  claim every number in 0..strokes.size {
    any limb in limbs { limb.branch.stroke == number }
  }

  // Every line of parents ends at the egg, which is where it was placed.
  claim every i, limb in limbs {
    if limb.branch.parent is :branch(at) { at.branch < i }
  }

  claim result.foot() == egg

  // Every stroke that's a loop has a bead on its two ends, and every bead is where lines touch.
  // This spells out what a loop and its ends are, so that it shares no helper with the code.
  claim every limb in limbs {
    (points, line) = (strokes[limb.branch.stroke].points, limb.branch.line)
    if points.size > 3 and points[0] == points[points.size - 1] {
      line[0] == line[line.size - 1] and any bead in result.beads {
        bead.joint == limb.joint_at(0) and bead.other == limb.joint_at(line.size - 1)
      }
    }
  }

  claim every limb in limbs {
    is_cut_as_asked(strokes[limb.branch.stroke], limb.branch.line)
  }

  claim every bead in result.beads { is_contact(bead, result.skeleton.joints) }

  skeleton = Skeleton(find_family(strokes, egg), egg)
  coil = Coil(skeleton)
  delays =
    List.filled_by(skeleton.joints.size, i => delay(skeleton.bone(i).length(), coil.radii[i]))
  schedule = Schedule(skeleton.joints, delays)
  beads = find_beads(skeleton)
  Plant { skeleton, coil, schedule, beads }
}

// The same plant, with its strokes taking turns to begin.
pub fn Plant.in_drawn_order(self) -> Plant {
  // Only the timing changes.
  claim identical(result, Plant { ..self, schedule: result.schedule })
  claim every limb in @skeleton.limbs {
    is_only_later(limb, @schedule.starts, result.schedule.starts)
  }

  claim are_in_turn(@skeleton.limbs, result.schedule.starts)

  Plant { ..self, schedule: in_turns(@schedule, @skeleton) }
}

// Where the egg was placed, which is the one joint that never moves.
pub fn Plant.foot(self) -> Point { @skeleton.joints[0].drawn }

// The wave slows down in a tight curl, or the tips would spin open in a blur.
fn delay(length: F64, radius: F64) -> Delay {
  (length * 85.0 / radius.pow(0.7)).round().to_int_clamped(0, 1000)
}

// For each joint, where it is and how much of its curl it has left.
pub data Frame { places: List<Point>, curls: List<F64> }

pub fn Plant.frame(self, progress: Progress) -> Frame {
  spec limbs = @skeleton.limbs
  claim result.places.size == @skeleton.joints.size and result.curls.size == @skeleton.joints.size

  // Strokes keep their lengths.
  claim every limb in limbs { is_unstretched(limb, result.places) }

  // The egg stays put, and each branch hangs from its attachment by a thread that keeps its length.
  // A longer thread coils as a stroke does, but a root that was within a step keeps its distance.
  claim result.places[0] == @foot()
  claim every limb in limbs { is_hung(limb, @skeleton.joints, result.places) }
  claim every limb in limbs { is_held(limb, @skeleton.joints, result.places) }

  // What's painted is bent by just these curls, so what's claimed of them is true of the places.
  spec turns = @coil.turns(@skeleton, result.curls)
  claim @coil.is_bent_by(result.curls, @skeleton.joints, turns)
  claim every i in 1..turns.size { is_bone_turned(@skeleton.joints, result.places, i, turns[i]) }

  // A branch begins opening only after its attachment has uncurled.
  claim every limb in limbs {
    if limb.branch.parent is :branch(at) {
      is_coiled(limb, result.curls) or has_uncurled(limbs[at.branch], at.point, result.curls)
    }
  }

  // The coils open in sequence. No joint begins, or comes straight, before the one it hangs from.
  claim every i in 1..result.curls.size {
    (curl, inner_curl) = (result.curls[i], result.curls[@skeleton.joints[i].parent])
    (curl == 1.0 or inner_curl < 1.0) and (curl > 0.0 or inner_curl <= 0.0)
  }

  // When they take turns, no stroke has begun while an older one hasn't, unless that one grows from
  // it or from a younger stroke still, directly or not.
  claim if are_in_turn(limbs, @schedule.starts) {
    every younger in 0..limbs.size {
      every older in 0..limbs.size { is_not_overtaken(limbs, older, younger, result.curls) }
    }
  }

  // A joint overshoots by at most a fifth of its curl.
  claim every curl in result.curls { -0.2 <= curl <= 1.0 }

  // Nothing opens inside the egg.
  claim if progress <= hatched {
    every curl in result.curls { curl == 1.0 }
  }

  claim if progress <= hatched { identical(result.places, @places_in_egg()) }

  // The last frame is the original drawing, since a Skeleton has a joint on each of its points.
  claim if progress == grown {
    every i, joint in @skeleton.joints { result.places[i] == joint.drawn }
  }

  time = time_at(progress, @schedule.duration)
  curls = @schedule.starts.map(start => curl_at(time - start))
  places = pose(@skeleton.joints, @coil.turns(@skeleton, curls))
  prove every limb in limbs { is_unstretched(limb, places) } by {
    bones_make_strokes(limb, @skeleton.joints, places)
  }

  prove every limb in limbs {
    if limb.branch.parent is :branch(at) {
      is_coiled(limb, curls) or has_uncurled(limbs[at.branch], at.point, curls)
    }
  } by {
    if limb.branch.parent is :branch(at) {
      waits_for(limb, limbs[at.branch], at.point, @skeleton.joints, @schedule, time, curls)
    }
  }

  prove every younger in 0..limbs.size {
    every older in 0..limbs.size {
      not are_in_turn(limbs, @schedule.starts) or is_not_overtaken(limbs, older, younger, curls)
    }
  } by {
    if are_in_turn(limbs, @schedule.starts)
        and is_older_line(limbs, older, limbs[younger].branch.stroke) {
      order.older_line_goes_first(@skeleton, @schedule.starts, older, younger)
    }
  }

  Frame { places, curls }
}

// Time runs slowly at first, while there's one big coil to watch, and faster for the last tips.
fn time_at(progress: Progress, duration: Int) -> Int {
  claim if progress <= hatched { result == 0 }
  claim if progress == grown { result == duration }

  (done, whole) = (max(progress - hatched, 0), grown - hatched)
  eased = done * (4 * whole + done) / (5 * whole)
  eased * duration / whole
}

// This doesn't depend on the progress, so no point moves while it's in the egg.
spec fn Plant.places_in_egg(self) -> [Point] {
  pose(@skeleton.joints, @coil.turns(@skeleton, List.filled(@skeleton.joints.size, 1.0)))
}

spec fn is_unstretched(limb: Limb, places: [Point]) -> Bool {
  line = limb.branch.line
  every i in 1..line.size {
    (inner, outer) = if i > limb.branch.root { (i - 1, i) } else { (i, i - 1) }
    keeps_length(
      places[limb.joint_at(inner)],
      places[limb.joint_at(outer)],
      line[inner],
      line[outer],
    )
  }
}

spec fn is_hung(limb: Limb, joints: [Joint], places: [Point]) -> Bool {
  every i in limb.thread..=limb.first {
    inner = if i == limb.thread { limb.attachment } else { i - 1 }
    keeps_length(places[inner], places[i], joints[inner].drawn, joints[i].drawn)
  }
}

spec fn is_held(limb: Limb, joints: [Joint], places: [Point]) -> Bool {
  (spot, root) = (joints[limb.attachment].drawn, limb.branch.line[limb.branch.root])
  if spot.distance_to(root) <= step {
    keeps_length(places[limb.attachment], places[limb.first], spot, root)
  } else {
    true
  }
}

spec fn is_coiled(limb: Limb, curls: [F64]) -> Bool {
  every i in limb.thread..limb.end() { curls[i] == 1.0 }
}

// Whether a limb has no curl left at this point of its line, nor at those on either side.
spec fn has_uncurled(limb: Limb, point: Int, curls: [F64]) -> Bool {
  every i in max(point - 1, 0)..min(point + 2, limb.branch.line.size) {
    curls[limb.joint_at(i)] <= 0.0
  }
}

spec fn is_not_overtaken(limbs: [Limb], older: Size, younger: Size, curls: [F64]) -> Bool {
  curls[limbs[younger].first] == 1.0
    or curls[limbs[older].first] < 1.0
    or not is_older_line(limbs, older, limbs[younger].branch.stroke)
}

// A limb's stroke, as it lies in this frame.
pub fn Frame.line(self, limb: Limb) -> List<Point> {
  claim result.size == limb.branch.line.size
  claim every i, place in result { identical(place, @places[limb.joint_at(i)]) }

  List.filled_by(limb.branch.line.size, i => @places[limb.joint_at(i)])
}

// How many strokes have begun to open.
pub fn Plant.stirring_count(self, frame: Frame) -> Int {
  @skeleton.limbs.count(limb => frame.curls[limb.first] < 1.0)
}
