// A slow model of which rings a drawing has, for the tests of their beads. It knows nothing of how
// beads.stet finds them. It tries every two points, and tells rings apart by what they go round.
import ./contacts { Contact }
import ./point { Point }
import ./sketches { at }
import ./skeleton { Skeleton }

// Pins are stuck in the sheet, 20 apart, wherever there's room for a ring that isn't tiny. A set of
// them has a bit for each.
type Pins = u64

fn pins_in(skeleton: Skeleton) -> List<Point> {
  List.filled_by(64, i => at(20 * (i % 8) - 70, 20 * (i / 8) - 70)).filter(pin => {
    skeleton.joints.all(joint => joint.drawn.distance_to(pin) >= 10.0)
  })
}

// The pins that a short line passes to the right of. A ring goes round those that it passes an odd
// number of times.
fn passed(from: Point, to: Point, pins: [Point]) -> Pins {
  var set: Pins = 0
  for i, pin in pins {
    if (from.y > pin.y) != (to.y > pin.y) and from.x > pin.x { set |= u64(1) << i }
  }

  set
}

// Wherever two strokes' points are within `gap`, they close a ring with the bones between them.
data Ring { ends: [Point; 2], pins: Pins }

fn rings_in(skeleton: Skeleton, gap: F64) -> List<Ring> {
  (joints, pins) = (skeleton.joints, pins_in(skeleton))
  var from_egg: List<Pins> = [0]
  for joint in joints[1..] {
    from_egg.push(from_egg[joint.parent] ^ passed(joints[joint.parent].drawn, joint.drawn, pins))
  }

  inked =
    skeleton.limbs.flat_map(limb => List.filled_by(limb.branch.line.size, i => limb.first + i))
  var rings = List<Ring>()
  for i, a in inked {
    for b in inked[..i] {
      ends: [Point; 2] = [joints[a].drawn, joints[b].drawn]
      if ends[0].distance_to(ends[1]) > gap { continue }
      inside = from_egg[a] ^ from_egg[b] ^ passed(ends[0], ends[1], pins)
      if inside != 0 { rings.push(Ring { ends, pins: inside }) }
    }
  }

  rings
}

// What's left of a ring once all that's made of the known ones is taken away, as a ladder's outline
// is made of its cells. This is Gaussian elimination.
fn remainder(ring: Pins, known: [Pins]) -> Pins {
  var left = ring
  for it in known { left = min(left, left ^ it) }
  left
}

// Where lines plainly overlap and close a ring that no bead accounts for. A bead accounts for all
// the rings that close within 14 of it.
pub fn rings_without_beads(skeleton: Skeleton, beads: [Contact]) -> List<Point> {
  spots = beads.map(bead => skeleton.joints[bead.joint].drawn)
  var beaded = List<Pins>()
  for ring in rings_in(skeleton, 5.5) {
    left = remainder(ring.pins, beaded)
    if left != 0 and spots.any(spot => ring.ends.any(end => end.distance_to(spot) < 14.0)) {
      beaded.push(left)
    }
  }

  rings_in(skeleton, 4.0).filter(it => remainder(it.pins, beaded) != 0).map(it => it.ends[0])
}
