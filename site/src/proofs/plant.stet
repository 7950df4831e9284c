// Lemmas that carry what's known of each joint over to a whole limb.
part of plant

proof fn bones_make_strokes(limb: Limb, joints: Joints, places: [Point]) {
  require is_built(limb, joints), places.size == joints.size
  require every i in 1..joints.size { is_bone_kept(joints, places, i) }

  claim is_unstretched(limb, places)
}

proof fn waits_for(
  limb: Limb,
  parent: Limb,
  point: Size,
  joints: Joints,
  schedule: Schedule,
  time: Int,
  curls: [F64],
) {
  require schedule.suits(joints), curls.size == joints.size
  require is_built(limb, joints), is_tethered(limb, joints), is_built(parent, joints)
  require point < parent.branch.line.size, parent.end() <= limb.thread
  require limb.attachment == parent.joint_at(point)
  require every i, start in schedule.starts {
    (curls[i] == 1.0) == (time <= start) and (curls[i] <= 0.0) == (time >= start + opening_time)
  }

  claim is_coiled(limb, curls) or has_uncurled(parent, point, curls)

  prove every i in limb.thread..limb.end() { joints[i].attachment == limb.attachment } by {
    hangs_within(limb, joints, i)
  }
}
