// Has the strokes take turns to begin opening, oldest first. Each opens just as it would have, with
// its thread, but later by a lag of its own. A stroke can't begin before its attachment has
// uncurled, so one that's older than its parent gets no turn until the parent has had one.
import ./skeleton { Limb, Skeleton }
import ./timing { Schedule, opening_time }

// Up to this many strokes get a full pause each, and any more share the same time.
const dozen = 12

pub fn in_turns(usual: Schedule, skeleton: Skeleton) -> Schedule {
  // A long unfolding is played faster, so the pause is a share of the whole. All the pauses
  // together at most double it, unless it's very short.
  hurried = held_back(usual, skeleton, lags_for(usual, skeleton.limbs, 1))
  pause = max(hurried.duration, dozen * opening_time).ceil_div(max(skeleton.limbs.size, dozen))
  held_back(usual, skeleton, lags_for(usual, skeleton.limbs, pause))
}

// How long each limb has to be held back, to begin at least `pause` after the one before it.
fn lags_for(usual: Schedule, limbs: [Limb], pause: Int) -> List<Int> {
  var lags = List.filled(limbs.size, 0)
  var has_begun = List.filled(limbs.size, false)
  var next_turn = 0
  loop {
    i = oldest_ready(limbs, has_begun) else break
    start = usual.starts[limbs[i].first]

    // Its attachment uncurls late by its parent's lag.
    lags[i] = max(next_turn - start, parent_lag(limbs[i], lags))
    has_begun[i] = true
    next_turn = start + lags[i] + pause
  }

  lags
}

fn parent_lag(limb: Limb, lags: [Int]) -> Int {
  if limb.branch.parent is :branch(at) { lags[at.branch] } else { 0 }
}

fn oldest_ready(limbs: [Limb], has_begun: [Bool]) -> Size? {
  var oldest: Size? = none
  for i, limb in limbs {
    if has_begun[i] or not is_ready(limb, has_begun) { continue }
    if oldest is some(other) and limbs[other].branch.stroke <= limb.branch.stroke { continue }
    oldest = i
  }

  oldest
}

fn is_ready(limb: Limb, has_begun: [Bool]) -> Bool {
  if limb.branch.parent is :branch(at) { has_begun[at.branch] } else { true }
}

fn held_back(usual: Schedule, skeleton: Skeleton, lags: [Int]) -> Schedule {
  var starts = copy usual.starts
  for i, limb in skeleton.limbs {
    for joint in limb.stalk..limb.end() { starts[joint] += lags[i] }
  }

  Schedule.of(starts)
}
