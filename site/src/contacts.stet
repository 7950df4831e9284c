// Finds where lines touch without being joined, and so close a ring. It walks along each stroke
// from its root, and looks at the earlier joints that are near.
import ./allowance { Allowance }
import ./grid { Grid }
import ./skeleton { Joint, Skeleton }

// Lines whose middles are this close overlap on the sheet. They haven't parted until they're out of
// the grid's reach, which is a little further. Their points aren't abreast, so those of a narrow
// fork would otherwise go in and out of contact.
pub const contact_gap = 5.5

// A ring of fewer bones than this is only a blot.
const smallest_ring = 12

// Two joints that lie together in the drawing, and apart in the egg.
pub data Contact { joint: Int, other: Int }

// Whether it's between two different joints that overlap in the drawing.
pub spec fn is_contact(contact: Contact, joints: [Joint]) -> Bool {
  contact.joint != contact.other and do_touch(joints, contact.joint, contact.other)
}

spec fn do_touch(joints: [Joint], joint: Int, other: Int) -> Bool {
  0 <= joint < joints.size
    and 0 <= other < joints.size
    and joints[joint].drawn.distance_to(joints[other].drawn) <= contact_gap
}

// A ring closes wherever a stroke meets a line that's apart from all that it was touching already.
// So a branch closes none by lying along its parent, and nor does a sharp corner. But a patch does,
// even if it's so short that it's still touching one side of a gap when it reaches the other.
pub fn find_contacts(skeleton: Skeleton, edit allowance: Allowance) -> List<Contact> {
  claim every contact in result { is_contact(contact, skeleton.joints) }

  var grid = Grid()
  var contacts = List<Contact>()
  for limb in skeleton.limbs {
    var walk = Walk { root: limb.first }
    for joint in limb.first..limb.end() {
      // The simpler rule for contacts is to thin what's seen of a pile.
      near = grid.near(skeleton, joint, is_thinned: allowance.is_spent())
      walk.step_to(skeleton, joint, near)
      if walk.beside is some(other) {
        keep_closer(edit contacts, skeleton, Contact { joint, other })
      }

      contacts.append(walk.meet_strangers(skeleton, joint, near, edit allowance))
      grid.add(skeleton, joint)
    }
  }

  contacts
}

// What a walk along one stroke knows of the lines round it.
type Walk {
  root: Int,

  // What the last joint touched. Meeting any more of those lines closes no new ring.
  touched: List<Int> = [],

  // What the root touches, which the second arm starts from. It's less than all that's near.
  at_root: List<Int> = [],

  // Where the stroke is now on the line that it last met, for as long as it stays beside it.
  beside: Int? = none,
}

// Goes on to the stroke's next joint, which may be its root or the first of its second arm.
fn Walk.step_to(edit self, skeleton: Skeleton, joint: Int, near: [Int]) {
  claim @beside != joint

  if joint == @root {
    (@touched, @beside) = (near.filter(it => are_within(skeleton, joint, it, smallest_ring)), none)
  } else if skeleton.joints[joint].parent != joint - 1 {
    (@touched, @beside) = (copy @at_root, none)
  } else if @beside is some(last) {
    @beside = next_beside(skeleton, joint, near, last)
  }
}

// The joint that this one is beside, if that's on the same line as the last.
fn next_beside(skeleton: Skeleton, joint: Int, near: [Int], last: Int) -> Int? {
  line = near.filter(it => are_within(skeleton, last, it, 3) and not is_blot(skeleton, joint, it))
  line.min_by(it => gap(skeleton, joint, it))
}

// Two lines that touch for a stretch make one contact, which is where they come closest.
fn keep_closer(edit contacts: List<Contact>, skeleton: Skeleton, next: Contact) {
  proved require next.joint != next.other
  proved require every it in contacts { is_contact(it, skeleton.joints) }

  claim every it in contacts { is_contact(it, skeleton.joints) }

  edit last = contacts[contacts.size - 1]
  if gap(skeleton, next.joint, next.other) < gap(skeleton, last.joint, last.other) { last = next }
}

// The strangers are the near joints that are apart from all that the last joint touched. Each line
// of them that this joint touches makes one contact.
fn Walk.meet_strangers(
  edit self,
  skeleton: Skeleton,
  joint: Int,
  near: [Int],
  edit allowance: Allowance,
) -> List<Contact> {
  claim every contact in result { is_contact(contact, skeleton.joints) }

  var contacts = List<Contact>()
  var strangers = apart_from(skeleton, @touched, near, edit allowance)
  while nearest_touching(skeleton, joint, strangers) is some(other) {
    strangers = apart_from(skeleton, [other], strangers, edit allowance)
    if is_blot(skeleton, joint, other) { continue }
    contacts.push(Contact { joint, other })
    @beside = other
  }

  @remember(joint, touched_by(joint, near, strangers))
  contacts
}

fn Walk.remember(edit self, joint: Int, take touched: List<Int>) {
  if joint == @root { @at_root = copy touched } else if touched.has(@root) { @at_root.push(joint) }

  @touched = touched
}

// The joint and those near it, but for the strangers, which are among those in the same order.
fn touched_by(joint: Int, near: [Int], strangers: [Int]) -> List<Int> {
  var touched: List<Int> = [joint], passed = 0
  for other in near {
    if strangers.get(passed) == other { passed += 1 } else { touched.push(other) }
  }

  touched
}

fn nearest_touching(skeleton: Skeleton, joint: Int, others: [Int]) -> Int? {
  claim if result is some(other) { do_touch(skeleton.joints, joint, other) }

  nearest = try others.min_by(other => gap(skeleton, joint, other))
  if gap(skeleton, joint, nearest) <= contact_gap { nearest } else { none }
}

// The joints that touch none of the known ones, even by way of each other.
fn apart_from(
  skeleton: Skeleton,
  take known: List<Int>,
  take joints: List<Int>,
  edit allowance: Allowance,
) -> List<Int> {
  while not joints.is_empty() and not known.is_empty() {
    var reached = List<Int>(), left = List<Int>()
    for joint in joints {
      at = known.find_where(other => gap(skeleton, joint, other) <= contact_gap) else {
        allowance.spend(known.size)
        left.push(joint)
        continue
      }

      // The next joint is likely to touch the same one, which saves a search in a dense scribble.
      known.swap(0, at)
      allowance.spend(at)
      reached.push(joint)
    }

    (known, joints) = (reached, left)
  }

  joints
}

fn gap(skeleton: Skeleton, joint: Int, other: Int) -> F64 {
  skeleton.joints[joint].drawn.distance_to(skeleton.joints[other].drawn)
}

// The gap between two joints that touch counts as two of their ring's bones.
fn is_blot(skeleton: Skeleton, joint: Int, other: Int) -> Bool {
  are_within(skeleton, joint, other, smallest_ring - 2)
}

// Whether it's at most this many bones from one to the other. A joint comes after its parent, so
// stepping back from the later of the two leads to where their lines meet.
fn are_within(skeleton: Skeleton, joint: Int, other: Int, bones: Int) -> Bool {
  claim if joint == other { result }

  var later = max(joint, other), earlier = min(joint, other)
  for _ in 0..bones {
    if later == earlier { return true }
    parent: Int = skeleton.joints[later].parent
    (later, earlier) = (max(parent, earlier), min(parent, earlier))
  }

  later == earlier
}
