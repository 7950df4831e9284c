// A lemma about a limb's joints, which the proofs of the order and of a frame both use.
part of skeleton

// Only a limb's first joint hangs from outside it, and that one isn't ink.
pub spec fn is_of_limb(limb: Limb, joints: Joints, i: Int) -> Bool {
  joints[i].attachment == limb.attachment
    and (joints[i].parent >= limb.thread
      or (joints[i].parent == limb.attachment and not joints[i].is_ink))
}

pub proof fn hangs_within(limb: Limb, joints: Joints, i: Size) {
  require is_built(limb, joints), is_tethered(limb, joints), limb.thread <= i < limb.end()

  claim is_of_limb(limb, joints, i)

  if i > limb.first {
    point = limb.point_at(i)
    prove identical(joints[limb.joint_at(point)].drawn, limb.branch.line[point])
  }
}
