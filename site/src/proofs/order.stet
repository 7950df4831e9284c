// Lemmas about how the limbs of a skeleton hang together.
part of order

spec fn are_parents_first(limbs: [Limb]) -> Bool {
  every i, limb in limbs {
    if limb.branch.parent is :branch(at) { at.branch < i }
  }
}

proof fn parents_come_first(skeleton: Skeleton) {
  claim are_parents_first(skeleton.limbs)

  prove every i, limb in skeleton.limbs {
    if limb.branch.parent is :branch(at) { at.branch < i }
  } by {
    if limb.branch.parent is :branch(at) and at.branch >= i { limbs_ascend(skeleton, i, at.branch) }
  }
}

proof fn limbs_ascend(skeleton: Skeleton, i: Size, later: Size) {
  require i <= later < skeleton.limbs.size

  claim skeleton.limbs[i].thread < skeleton.limbs[later].end()

  if i < later { limbs_ascend(skeleton, i, later - 1) }
}

pub proof fn older_line_goes_first(skeleton: Skeleton, starts: [Int], older: Size, younger: Size) {
  spec limbs = skeleton.limbs

  require older < limbs.size, younger < limbs.size, starts.size == skeleton.joints.size
  require are_in_turn(limbs, starts), is_older_line(limbs, older, limbs[younger].branch.stroke)

  claim starts[limbs[older].first] < starts[limbs[younger].first]

  decreases older

  parents_come_first(skeleton)
  if limbs[older].branch.parent is :branch(at) {
    older_line_goes_first(skeleton, starts, at.branch, younger)
  }
}

// If no limb is left that's ready to begin, then none is left at all.
proof fn all_have_begun(limbs: [Limb], has_begun: [Bool], count: Size) {
  require are_parents_first(limbs), count <= limbs.size, has_begun.size == limbs.size
  require every i, limb in limbs { has_begun[i] or not is_ready(limb, has_begun) }

  claim every i in 0..count { has_begun[i] }

  if count > 0 { all_have_begun(limbs, has_begun, count - 1) }
}
