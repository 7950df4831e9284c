import ./sketches { at, skeleton_of, square, stem, through }

test "an empty drawing is just the egg" {
  expect skeleton_of([], at(5, 6)).joints.map(joint => joint.drawn) == [at(5, 6)]
}

test "a stroke that's rooted in its middle has two arms, on a thread that spans the gap" {
  skeleton = skeleton_of([stem(), through([(-40, -408), (40, -408)])])
  limb = skeleton.limbs[1]
  root = skeleton.joints[limb.first]
  expect root.drawn == at(0, -408) and not root.is_ink
  expect skeleton.joints[root.parent].drawn == at(0, -404)
  expect skeleton.joints[limb.attachment].drawn == at(0, -400)
  arms = skeleton.joints.filter(joint => joint.parent == limb.first)
  expect arms.map(joint => joint.drawn) == [at(4, -408), at(-4, -408)]
}

test "a joint's load is the length of all that hangs from it" {
  skeleton = skeleton_of([stem(), square()])
  loads = skeleton.loads()
  expect loads[0] == 720.0
  expect loads[skeleton.limbs[0].joint_at(50)] == 524.0
  expect loads[skeleton.limbs[1].joint_at(0)] == 4.0
}

test "a thread counts toward the load, so that the coil has room for it" {
  expect skeleton_of([stem(), through([(100, -200), (200, -200)])]).loads()[0] == 600.0
}
