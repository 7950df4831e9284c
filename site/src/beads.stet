// Finds the places where a closed loop comes apart for coiling, each of which gets a bead. A
// stroke that's a loop opens at its cut. A ring of several strokes, or a stroke that crosses
// itself, opens wherever two lines touch without being joined.
import ./point { Point }
import ./skeleton { Joint, Limb, Skeleton }
import ./stroke { SheetPoint, evenly_spaced, is_closed }

// Lines whose middles are this close overlap on the sheet.
const contact_gap = 5.5

// Lines that have touched haven't parted until they're this far apart. Their points aren't abreast,
// so those of a narrow fork would otherwise go in and out of contact.
const parting_gap = 6.0

// A ring of fewer bones than this is only a blot.
const smallest_ring = 12

// Two lines that are never further apart than this make a seam, and not a ring.
const widest_seam = 10.0

// One bead serves for all the rings that close this close to it.
const bead_spacing = 14.0

// Ink can be piled so that finding its contacts, or its seams, would take minutes. So each search
// has this many steps, which take about a second, and then goes on by a simpler rule. A step is
// about the work of comparing two points. The thickest scribbles that were tried need under half of
// them.
const most_steps = 250_000_000
const steps_to_zip = 3
const steps_to_trace = 20

// The simpler rule for contacts sees only this many joints in each cell of the grid.
const thin_cell = 8

data Allowance { steps: Int }

fn Allowance.spend(edit self, steps: Int) { @steps -= steps }
fn Allowance.is_spent(self) -> Bool { @steps <= 0 }

// Two joints that lie together in the drawing, and apart in the egg.
pub data Contact { joint: Int, other: Int }

pub fn find_beads(skeleton: Skeleton, steps: Int = most_steps) -> List<Contact> {
  claim every limb in skeleton.limbs { not is_closed(limb.branch.line) or result.has(cut_of(limb)) }
  claim every bead in result { is_contact(bead, skeleton.joints) }

  var beads = skeleton.limbs.filter(limb => is_closed(limb.branch.line)).map(cut_of)
  prove every limb in skeleton.limbs {
    if is_closed(limb.branch.line) { is_contact(cut_of(limb), skeleton.joints) }
  } by {
    line = limb.branch.line
    if is_closed(line) { ends_touch(line[0], line[line.size - 1]) }
  }

  var allowance = Allowance { steps }
  for contact in find_contacts(skeleton, steps) {
    spot = skeleton.joints[contact.joint].drawn
    has_bead = beads.any(it => skeleton.joints[it.joint].drawn.distance_to(spot) < bead_spacing)
    if not has_bead and not is_known_seam(skeleton, contact, edit allowance) { beads.push(contact) }
  }

  beads
}

// Whether the contact is between two different joints that overlap in the drawing.
pub spec fn is_contact(contact: Contact, joints: [Joint]) -> Bool {
  contact.joint != contact.other and do_touch(joints, contact.joint, contact.other)
}

spec fn do_touch(joints: [Joint], joint: Int, other: Int) -> Bool {
  0 <= joint < joints.size
    and 0 <= other < joints.size
    and joints[joint].drawn.distance_to(joints[other].drawn) <= contact_gap
}

proof fn ends_touch(first: SheetPoint, last: SheetPoint) {
  require first == last

  claim first.distance_to(last) <= contact_gap
}

pub fn cut_of(limb: Limb) -> Contact {
  Contact { joint: limb.joint_at(0), other: limb.joint_at(limb.branch.line.size - 1) }
}

// Once the allowance is spent nothing counts as a seam, since a ring must not go without its bead.
fn is_known_seam(skeleton: Skeleton, contact: Contact, edit allowance: Allowance) -> Bool {
  if allowance.is_spent() { return false }
  ring = ring_closed_by(skeleton, contact, edit allowance)
  if is_seam(ring, edit allowance) { return true }
  for limb in skeleton.limbs {
    if is_seam_to_cut(limb, contact, edit allowance) { return true }
  }

  false
}

// The way round from one side of a contact to the other, along the bones. It goes straight across
// from one stem's root to another's, since their threads to the egg enclose nothing that was drawn.
fn ring_closed_by(skeleton: Skeleton, contact: Contact, edit allowance: Allowance) -> List<Point> {
  var out: List<Int> = [contact.joint], back: List<Int> = [contact.other]
  while out.last() != back.last() {
    edit later = if out[out.size - 1] > back[back.size - 1] { out } else { back }
    later.push(skeleton.joints[later[later.size - 1]].parent)
  }

  allowance.spend(steps_to_trace * (out.size + back.size))
  drawn = (out + back.reversed()).filter(joint => not is_egg_or_its_thread(skeleton, joint))
  evenly_spaced(drawn.map(joint => skeleton.joints[joint].drawn))
}

fn is_egg_or_its_thread(skeleton: Skeleton, joint: Int) -> Bool {
  Joint { attachment, is_ink, .. } = skeleton.joints[joint]
  attachment == 0 and not is_ink and not skeleton.limbs.any(limb => limb.first == joint)
}

// Whether the limb is a loop whose two sides lie together all the way from the contact to its cut,
// as they do along a tail. Then they share a bead. A contact's `other` is its earlier joint.
fn is_seam_to_cut(limb: Limb, contact: Contact, edit allowance: Allowance) -> Bool {
  line = limb.branch.line
  if not is_closed(line) or contact.other < limb.first or contact.joint >= limb.end() {
    return false
  }

  (one, other) = (limb.point_at(contact.joint), limb.point_at(contact.other))
  is_seam(line[max(one, other)..] + line[..min(one, other) + 1], edit allowance)
}

// Whether a line can be zipped up, by stepping in from its two ends until they meet. Each step
// moves one end or both, and the zip backs up when it's stuck.
fn is_seam(line: [Point], edit allowance: Allowance) -> Bool {
  allowance.spend(line.size)
  if not can_zip(line, 0, line.size - 1) { return false }

  // For each place of the left end, how far the right end has come. The left is always moved first,
  // so a later try can't get to a place short of that without crossing one that has failed.
  var rights = List.filled(line.size, Int(line.size)), left = 0
  rights[0] = line.size - 1
  while left >= 0 and not allowance.is_spent() {
    allowance.spend(steps_to_zip)
    right = rights[left]
    if right - left <= 1 { return true }
    if right < rights[left + 1] and can_zip(line, left + 1, right) {
      left += 1
      rights[left] = right
    } else if right - 1 < rights[left + 1] and can_zip(line, left + 1, right - 1) {
      left += 1
      rights[left] = right - 1
    } else if can_zip(line, left, right - 1) {
      rights[left] = right - 1
    } else {
      left -= 1
    }
  }

  false
}

fn can_zip(line: [Point], left: Int, right: Int) -> Bool {
  line[left].distance_to(line[right]) <= widest_seam
}

// Joints by the square of the sheet that they were drawn in.
type Grid = Map<(Int, Int), List<Int>>

fn cell_of(spot: Point) -> (Int, Int) {
  ((spot.x / parting_gap).floor().to_int_clamped(), (spot.y / parting_gap).floor().to_int_clamped())
}

// A ring closes wherever a stroke meets a line that's apart from all that it was touching already.
// So a branch closes none by lying along its parent, and nor does a sharp corner. But a patch does,
// even if it's so short that it's still touching one side of a gap when it reaches the other.
fn find_contacts(skeleton: Skeleton, steps: Int) -> List<Contact> {
  claim every contact in result { is_contact(contact, skeleton.joints) }

  var grid: Grid = Map()
  var allowance = Allowance { steps }
  var contacts = List<Contact>()
  for limb in skeleton.limbs {
    var touched = List<Int>()

    // What the root touches, which the second arm starts from. It's less than all that's near.
    var at_root = List<Int>()

    // Where the stroke is now on the line that it last met, for as long as it stays beside it.
    var beside: Int? = none
    for joint in limb.first..limb.end() {
      neighbors = joints_near(grid, skeleton, joint, is_thinned: allowance.is_spent())
      if joint == limb.first {
        touched = neighbors.filter(other => are_within(skeleton, joint, other, smallest_ring))
      } else if skeleton.joints[joint].parent != joint - 1 {
        (touched, beside) = (copy at_root, none)
      }

      if beside is some(last) {
        beside = follow(edit contacts, skeleton, joint, neighbors, last)
      }

      var strangers = apart_from(skeleton, touched, neighbors, edit allowance)
      while nearest_touching(skeleton, joint, strangers) is some(other) {
        strangers = apart_from(skeleton, [other], strangers, edit allowance)
        if is_blot(skeleton, joint, other) { continue }
        contacts.push(Contact { joint, other })
        beside = other
      }

      touched = touched_by(joint, neighbors, strangers)
      if joint == limb.first {
        at_root = copy touched
      } else if touched.has(limb.first) {
        at_root.push(joint)
      }

      grid.get_or_insert(cell_of(skeleton.joints[joint].drawn), []).push(joint)
    }
  }

  contacts
}

// The joint and its neighbors, but for the strangers, which are among those in the same order.
fn touched_by(joint: Int, neighbors: [Int], strangers: [Int]) -> List<Int> {
  var touched: List<Int> = [joint], passed = 0
  for other in neighbors {
    if strangers.get(passed) == other { passed += 1 } else { touched.push(other) }
  }

  touched
}

fn nearest_touching(skeleton: Skeleton, joint: Int, others: [Int]) -> Int? {
  claim if result is some(other) { do_touch(skeleton.joints, joint, other) }

  nearest = try others.min_by(other => gap(skeleton, joint, other))
  if gap(skeleton, joint, nearest) <= contact_gap { nearest } else { none }
}

// The joints that touch none of the known ones, even by way of each other.
fn apart_from(
  skeleton: Skeleton,
  take known: List<Int>,
  take joints: List<Int>,
  edit allowance: Allowance,
) -> List<Int> {
  while not joints.is_empty() and not known.is_empty() {
    var reached = List<Int>(), left = List<Int>()
    for joint in joints {
      at = known.find_where(other => gap(skeleton, joint, other) <= contact_gap) else {
        allowance.spend(known.size)
        left.push(joint)
        continue
      }

      // The next joint is likely to touch the same one, which saves a search in a dense scribble.
      known.swap(0, at)
      allowance.spend(at)
      reached.push(joint)
    }

    (known, joints) = (reached, left)
  }

  joints
}

// Two lines that touch for a stretch make one contact, which is where they come closest. This moves
// the last contact on if need be, and returns the joint that the stroke has now come beside.
fn follow(
  edit contacts: List<Contact>,
  skeleton: Skeleton,
  joint: Int,
  neighbors: [Int],
  beside: Int,
) -> Int? {
  proved require every it in contacts { is_contact(it, skeleton.joints) }

  claim every it in contacts { is_contact(it, skeleton.joints) }

  line =
    neighbors.filter(it => are_within(skeleton, beside, it, 3) and not is_blot(skeleton, joint, it))
  other = try line.min_by(it => gap(skeleton, joint, it))
  edit last = contacts[contacts.size - 1]
  if gap(skeleton, joint, other) < gap(skeleton, last.joint, last.other) {
    last = Contact { joint, other }
  }

  other
}

fn gap(skeleton: Skeleton, joint: Int, other: Int) -> F64 {
  skeleton.joints[joint].drawn.distance_to(skeleton.joints[other].drawn)
}

// If it's thinned, only the latest few joints in each cell are looked at.
fn joints_near(grid: Grid, skeleton: Skeleton, joint: Int, is_thinned: Bool) -> List<Int> {
  spot = skeleton.joints[joint].drawn
  (column, row) = cell_of(spot)
  var near = List<Int>()
  for x in column - 1..=column + 1 {
    for y in row - 1..=row + 1 {
      cell = grid.get((x, y)) else continue
      first = if is_thinned { max(cell.size - thin_cell, 0) } else { 0 }
      for at in first..cell.size {
        if spot.distance_to(skeleton.joints[cell[at]].drawn) <= parting_gap { near.push(cell[at]) }
      }
    }
  }

  near
}

// The gap between two joints that touch counts as two of their ring's bones.
fn is_blot(skeleton: Skeleton, joint: Int, other: Int) -> Bool {
  are_within(skeleton, joint, other, smallest_ring - 2)
}

// Whether it's at most this many bones from one to the other. A joint comes after its parent, so
// stepping back from the later of the two leads to where their lines meet.
fn are_within(skeleton: Skeleton, joint: Int, other: Int, bones: Int) -> Bool {
  claim if joint == other { result }

  var later = max(joint, other), earlier = min(joint, other)
  for _ in 0..bones {
    if later == earlier { return true }
    parent: Int = skeleton.joints[later].parent
    (later, earlier) = (max(parent, earlier), min(parent, earlier))
  }

  later == earlier
}
