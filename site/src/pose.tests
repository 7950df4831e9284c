import math { pi }
import ./sketches { at, skeleton_of, stem, through }

test "turning the upper half of a stem carries its twig along" {
  skeleton = skeleton_of([stem(), through([(0, -300), (40, -300)])])
  turns = skeleton.joints.map(joint => if joint.drawn.y < -200.0 { pi / 2.0 } else { 0.0 })
  places = pose(skeleton.joints, turns)
  [trunk, twig] = skeleton.limbs else panic("there are two strokes")
  expect places[trunk.joint_at(50)] == at(0, -200)
  expect places[trunk.joint_at(100)].distance_to(at(200, -200)) < 1e-9
  expect places[twig.joint_at(10)].distance_to(at(100, -160)) < 1e-9
}
