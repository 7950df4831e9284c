// When each joint opens, and how. A wave runs out from the egg to the tips, and waits at each fork
// until the joint there has uncurled. Time is in ticks, which are about a millisecond each.
import ./skeleton { Joint, Joints }

// A joint takes this long to come straight, and then this long to overshoot and settle.
pub const opening_time = 600
const settling_time = 1100

// How long after the joint before it a joint starts to open.
pub type Delay = Int where 0 <= it <= 1000

// The share of its bend that a joint still has, `age` ticks after it started to open. It's 1 when
// coiled and 0 as drawn, and below 0 while the joint overshoots.
pub fn curl_at(age: Int) -> F64 {
  claim -0.2 <= result <= 1.0
  claim (result == 1.0) == (age <= 0)
  claim (result <= 0.0) == (age >= opening_time)
  claim (result < 0.0) == (opening_time < age < opening_time + settling_time)

  if age <= 0 { return 1.0 }
  if age >= opening_time + settling_time or age == opening_time { return 0.0 }

  // The two curves meet at the same slope, so the joint swings through straight without a jolt.
  if age < opening_time {
    done = F64(age) / F64(opening_time)
    return min((1.0 - done) * (1.0 + done * (1.0 - 1.4 * done)), 1.0)
  }

  done = F64(age - opening_time) / F64(settling_time)
  -1.1 * done * (1.0 - done) * (1.0 - done)
}

// When each joint starts to open, and when the last has settled.
pub data Schedule { starts: List<Int>, duration: Int }

pub spec fn Schedule.suits(self, joints: [Joint]) -> Bool {
  @starts.size == joints.size and every i, start in @starts {
    0 <= start <= @duration - opening_time - settling_time and waits_its_turn(@starts, joints, i)
  }
}

spec fn waits_its_turn(starts: [Int], joints: [Joint], i: Int) -> Bool {
  joint = joints[i]
  i == 0
    or (starts[i] >= starts[joint.parent]
      and (joint.attachment == 0 or is_freed(starts, joints, joint.attachment, i)))
}

// A stroke's bend at a point belongs to the joint after it. So that joint has to have come straight
// too, before joint number `i` may start.
spec fn is_freed(starts: [Int], joints: [Joint], attachment: Int, i: Int) -> Bool {
  starts[i] >= starts[attachment] + opening_time and every next in 1..i {
    if joints[next].is_ink and joints[next].parent == attachment {
      starts[i] >= starts[next] + opening_time
    }
  }
}

pub fn Schedule.new(joints: Joints, delays: [Delay]) -> Schedule {
  require delays.size == joints.size

  claim result.suits(joints)

  var starts: List<Int> = [0]

  // For each joint, when its stroke has come straight on both sides of it.
  var straight: List<Int> = [0]
  for i in 1..joints.size {
    invariant every n in 1..i { straight[n] >= starts[n] + opening_time }
    invariant every n in 1..i {
      if joints[n].is_ink { straight[joints[n].parent] >= starts[n] + opening_time }
    }

    joint = joints[i]
    freed = if joint.attachment == 0 { 0 } else { straight[joint.attachment] }
    start = max(starts[joint.parent], freed) + delays[i]
    starts.push(start)
    straight.push(start + opening_time)
    if joint.is_ink {
      straight[joint.parent] = max(straight[joint.parent], start + opening_time)
    }
  }

  Schedule.of(starts)
}

// Whether each joint is held back at least as long as those that it waits for, and a stroke's
// joints all alike.
pub spec fn are_lags_carried(joints: [Joint], lags: [Int]) -> Bool {
  every lag in lags { lag >= 0 } and every i in 1..lags.size {
    joint = joints[i]
    lags[i] >= lags[joint.attachment]
      and if joint.is_ink { lags[i] == lags[joint.parent] } else { lags[i] >= lags[joint.parent] }
  }
}

pub fn Schedule.held_back(self, joints: Joints, lags: [Int]) -> Schedule {
  proved require @suits(joints) and lags.size == joints.size and are_lags_carried(joints, lags)

  claim result.suits(joints)
  claim every i, start in result.starts { start == @starts[i] + lags[i] }

  Schedule.of(List.filled_by(joints.size, i => @starts[i] + lags[i]))
}

fn Schedule.of(take starts: List<Int>) -> Schedule {
  latest = starts.max() else panic("the egg has a start")
  Schedule { starts, duration: latest + opening_time + settling_time }
}
