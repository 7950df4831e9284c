// The whole drawing as one tree of joints. Joint 0 is the egg, and every other joint hangs from an
// earlier one by a short, stiff bone. Coiling only ever turns bones, so no stroke can stretch.
import ./lineage { Branch, is_in_growing_order }
import ./point { Point }
import ./stroke { SheetPoint, are_neighbors, evenly_spaced, step }

part proofs/skeleton

// A full sheet has far fewer. The limit is what bounds the rounding in a pose.
pub const most_joints = 1_000_000

// `drawn` is where the joint is in the drawing, and `attachment` is the joint that its whole branch
// grows from. A bone that isn't ink is part of a thread, which spans the gap between a stroke and
// its parent.
pub data Joint { drawn: SheetPoint, parent: Size, attachment: Size, is_ink: Bool }

// A branch's joints are together. Its thread's run from `thread` to `first`, which is the one at
// its root. Then come those from there to the end of its line, and those from there back to the
// start.
pub data Limb { branch: Branch, thread: Size, first: Size, attachment: Size }

// The joint that comes after the limb's last.
pub fn Limb.end(self) -> Int { @first + @branch.line.size }

pub fn Limb.joint_at(self, point: Size) -> Int {
  if point >= @branch.root {
    @first + point - @branch.root
  } else {
    @first + @branch.line.size - 1 - point
  }
}

pub fn Limb.point_at(self, joint: Int) -> Size {
  require @first <= joint < @end()

  claim result < @branch.line.size and @joint_at(result) == joint

  past_root = @branch.root + joint - @first
  if past_root < @branch.line.size { past_root } else { @end() - 1 - joint }
}

pub type Joints = List<Joint>
  where 1 <= it.size <= most_joints and every i in 1..it.size { hangs_well(it, i) }

fn hangs_well(joints: [Joint], i: Int) -> Bool {
  joint = joints[i]
  joint.parent < i
    and joint.attachment < i
    and are_neighbors(joints[joint.parent].drawn, joint.drawn)
}

pub type Skeleton { pub readonly joints: Joints, pub readonly limbs: List<Limb> }
  claim every limb in @limbs { is_built(limb, @joints) }
  claim every limb in @limbs { is_attached(limb, @limbs) }
  claim every limb in @limbs { is_tethered(limb, @joints) }
  claim are_end_to_end(@limbs, @joints.size)

// Each point of the limb's line is a joint, and is joined by a bone to the next point toward the
// root.
pub spec fn is_built(limb: Limb, joints: [Joint]) -> Bool {
  limb.first + limb.branch.line.size <= joints.size
    and limb.first >= 1
    and every point in 0..limb.branch.line.size {
      joint = joints[limb.joint_at(point)]
      identical(joint.drawn, limb.branch.line[point])
        and joint.attachment == limb.attachment
        and joint.is_ink == (point != limb.branch.root)
        and (point <= limb.branch.root or joint.parent == limb.joint_at(point - 1))
        and (point >= limb.branch.root or joint.parent == limb.joint_at(point + 1))
    }
}

// The limb grows from the very point of its parent that the family names.
pub spec fn is_attached(limb: Limb, limbs: [Limb]) -> Bool {
  match limb.branch.parent {
    :egg => limb.attachment == 0
    :branch(at) => at.branch < limbs.size
      and at.point < limbs[at.branch].branch.line.size
      and limbs[at.branch].end() <= limb.thread
      and limb.attachment == limbs[at.branch].joint_at(at.point)
  }
}

// The limb's thread is a chain from its attachment to its root. It's a single bone if they're no
// more than a step apart.
pub spec fn is_tethered(limb: Limb, joints: [Joint]) -> Bool {
  limb.attachment < limb.thread <= limb.first < joints.size
    and (limb.thread == limb.first
      or not (joints[limb.attachment].drawn.distance_to(joints[limb.first].drawn) <= step))
    and every i in limb.thread..=limb.first {
      not joints[i].is_ink
        and joints[i].attachment == limb.attachment
        and joints[i].parent == if i == limb.thread { limb.attachment } else { i - 1 }
    }
}

// Every joint but the egg belongs to one limb, so nothing is painted that isn't a stroke or a
// thread.
pub spec fn are_end_to_end(limbs: [Limb], joint_count: Int) -> Bool {
  joint_count == (if limbs.is_empty() { 1 } else { limbs[limbs.size - 1].end() })
    and every i, limb in limbs {
      limb.thread == if i == 0 { 1 } else { limbs[i - 1].end() }
    }
}

pub fn Skeleton.new(family: [Branch], egg: SheetPoint) -> Skeleton {
  proved require is_in_growing_order(family)

  claim result.limbs.size == family.size
  claim every i, limb in result.limbs { limb.branch == family[i] }

  var joints: List<Joint> = [Joint { drawn: egg, parent: 0, attachment: 0, is_ink: false }]
  var limbs = List<Limb>()
  for i, branch in family {
    invariant limbs.size == i and every n, it in limbs { it.branch == family[n] }
    invariant every it in limbs { is_built(it, joints) and is_attached(it, limbs) }
    invariant every it in limbs { is_tethered(it, joints) }
    invariant are_end_to_end(limbs, joints.size)

    attachment = if branch.parent is :branch(at) { limbs[at.branch].joint_at(at.point) } else { 0 }
    thread = joints.size
    add_thread(edit joints, attachment, branch.line[branch.root])
    limb = Limb { branch, thread, first: joints.size - 1, attachment }
    add_arms(edit joints, limb)
    limbs.push(limb)
  }

  Skeleton { joints, limbs }
}

// Adds joints from the attachment to the root of a stroke, which is the last of them.
fn add_thread(edit joints: List<Joint>, attachment: Size, root: SheetPoint) {
  claim joints.size > old joints.size and identical(joints[..old joints.size], old joints)
  claim identical(joints[joints.size - 1].drawn, root)
  claim every i in old joints.size..joints.size {
    not joints[i].is_ink
      and joints[i].attachment == attachment
      and joints[i].parent == if i == old joints.size { attachment } else { i - 1 }
  }

  claim if joints[attachment].drawn.distance_to(root) <= step { joints.size == old joints.size + 1 }

  thread = evenly_spaced([joints[attachment].drawn, root])
  var parent = attachment
  for i in 1..thread.size - 1 {
    joints.push(Joint { drawn: thread[i], parent, attachment, is_ink: false })
    parent = joints.size - 1
  }

  joints.push(Joint { drawn: root, parent, attachment, is_ink: false })
}

// Adds the rest of a stroke, which reaches two ways if it's rooted in its middle.
fn add_arms(edit joints: List<Joint>, limb: Limb) {
  proved require limb.first == joints.size - 1 and limb.first >= 1
  proved require identical(joints[limb.first].drawn, limb.branch.line[limb.branch.root])
  proved require joints[limb.first].attachment == limb.attachment and not joints[limb.first].is_ink

  claim joints.size >= old joints.size and identical(joints[..old joints.size], old joints)
  claim is_built(limb, joints) and joints.size == limb.end()

  Limb { branch, attachment, .. } = limb
  for point in branch.root + 1..branch.line.size {
    parent = limb.joint_at(point - 1)
    joints.push(Joint { drawn: branch.line[point], parent, attachment, is_ink: true })
  }

  for point in reverse 0..branch.root {
    parent = limb.joint_at(point + 1)
    joints.push(Joint { drawn: branch.line[point], parent, attachment, is_ink: true })
  }
}

// The bone that a joint hangs by, as it was drawn. The egg's has no length.
pub fn Skeleton.bone(self, joint: Size) -> Point {
  @joints[joint].drawn - @joints[@joints[joint].parent].drawn
}

// For each joint, the length of its bone and of everything that hangs from it.
pub fn Skeleton.loads(self) -> List<F64> {
  claim result.size == @joints.size
  claim every i in 1..@joints.size { 0.0 <= result[i] <= result[@joints[i].parent] }

  var loads = List.filled_by(@joints.size, i => @bone(i).length())
  for i in reverse 1..@joints.size {
    invariant loads.size == @joints.size and every load in loads { load >= 0.0 }
    invariant every n in i + 1..@joints.size { loads[n] <= loads[@joints[n].parent] }

    loads[@joints[i].parent] += loads[i]
  }

  loads
}
