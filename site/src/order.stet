// Has the strokes take turns to begin opening, oldest first. Each opens just as it would have, with
// its thread, but later by a lag of its own. A stroke can't begin before its attachment has
// uncurled, so one that's older than its parent gets no turn until the parent has had one.
import ./skeleton { Joints, Limb, Skeleton, hangs_within, is_attached, is_of_limb }
import ./timing { Schedule, are_lags_carried, opening_time }

part proofs/order

// Up to this many strokes get a full pause each.
const dozen = 12

pub fn in_turns(usual: Schedule, skeleton: Skeleton) -> Schedule {
  proved require usual.suits(skeleton.joints)

  claim result.suits(skeleton.joints)
  claim are_in_turn(skeleton.limbs, result.starts)
  claim every limb in skeleton.limbs { is_only_later(limb, usual.starts, result.starts) }

  // A long unfolding is played faster, so the pause is a share of the whole. All the pauses
  // together at most double it, unless it's very short. A crowd's turns can't be told apart anyway,
  // so its pauses only add about a half.
  hurried = with_pauses(usual, skeleton, 1)
  shares = dozen + 2 * max(skeleton.limbs.size - dozen, 0)
  pause = max(hurried.duration, dozen * opening_time).ceil_div(shares)
  with_pauses(usual, skeleton, pause)
}

// A stroke begins before every younger one, unless its parent hadn't yet begun at that one's turn.
pub spec fn are_in_turn(limbs: [Limb], starts: [Int]) -> Bool {
  require every limb in limbs { limb.first < starts.size and is_attached(limb, limbs) }

  every older in limbs {
    every younger in limbs {
      older.branch.stroke >= younger.branch.stroke
        or starts[older.first] < starts[younger.first]
        or (older.branch.parent is :branch(at)
          and starts[limbs[at.branch].first] >= starts[younger.first])
    }
  }
}

// Whether a limb, and each one between it and the egg, was drawn before this stroke.
pub spec fn is_older_line(limbs: [Limb], i: Size, stroke: Size) -> Bool {
  require i < limbs.size
  decreases i

  limbs[i].branch.stroke < stroke and match limbs[i].branch.parent {
    :branch(at) if at.branch < i => is_older_line(limbs, at.branch, stroke)
    else => true
  }
}

// All of a limb's joints, with its thread's, are held back alike.
pub spec fn is_only_later(limb: Limb, usual: [Int], starts: [Int]) -> Bool {
  lag = starts[limb.first] - usual[limb.first]
  lag >= 0 and every i in limb.thread..limb.end() { starts[i] == usual[i] + lag }
}

// Each limb begins at least `pause` after the one before it.
fn with_pauses(usual: Schedule, skeleton: Skeleton, pause: Int) -> Schedule {
  proved require usual.suits(skeleton.joints) and pause >= 1

  claim result.suits(skeleton.joints)
  claim are_in_turn(skeleton.limbs, result.starts)
  claim every limb in skeleton.limbs { is_only_later(limb, usual.starts, result.starts) }

  proof parents_come_first(skeleton)
  begins = skeleton.limbs.map(limb => usual.starts[limb.first])
  lags = limb_lags(skeleton.limbs, begins, pause)
  usual.held_back(skeleton.joints, joint_lags(skeleton, lags))
}

// How long each limb has to be held back from when it usually begins.
fn limb_lags(limbs: [Limb], begins: [Int], pause: Int) -> List<Int> {
  proved require are_parents_first(limbs) and begins.size == limbs.size and pause >= 1

  claim result.size == limbs.size
  claim every i, limb in limbs { 0 <= parent_lag(limb, result) <= result[i] }
  claim every older in 0..limbs.size {
    every younger in 0..limbs.size {
      limbs[older].branch.stroke >= limbs[younger].branch.stroke
        or begins[older] + result[older] < begins[younger] + result[younger]
        or (limbs[older].branch.parent is :branch(at)
          and begins[at.branch] + result[at.branch] >= begins[younger] + result[younger])
    }
  }

  var lags = List.filled(limbs.size, 0)
  var has_begun = List.filled(limbs.size, false)
  var next_turn = 0
  loop {
    invariant every n, limb in limbs {
      if has_begun[n] {
        is_ready(limb, has_begun)
          and parent_lag(limb, lags) <= lags[n]
          and begins[n] + lags[n] < next_turn
      }
    }

    // The order that's claimed holds already for the limbs that have begun.
    invariant every older in 0..limbs.size {
      every younger in 0..limbs.size {
        not has_begun[younger]
          or limbs[older].branch.stroke >= limbs[younger].branch.stroke
          or (has_begun[older] and begins[older] + lags[older] < begins[younger] + lags[younger])
          or (limbs[older].branch.parent is :branch(at)
            and (not has_begun[at.branch]
              or begins[at.branch] + lags[at.branch] >= begins[younger] + lags[younger]))
      }
    }

    i = oldest_ready(limbs, has_begun) else break

    // Its attachment uncurls late by its parent's lag.
    lags[i] = max(next_turn - begins[i], parent_lag(limbs[i], lags))
    has_begun[i] = true
    next_turn = begins[i] + lags[i] + pause
  }

  proof all_have_begun(limbs, has_begun, limbs.size)
  lags
}

fn parent_lag(limb: Limb, lags: [Int]) -> Int {
  proved require if limb.branch.parent is :branch(at) { at.branch < lags.size }

  if limb.branch.parent is :branch(at) { lags[at.branch] } else { 0 }
}

fn oldest_ready(limbs: [Limb], has_begun: [Bool]) -> Size? {
  proved require are_parents_first(limbs) and has_begun.size == limbs.size

  claim if result is some(i) {
    i < limbs.size and not has_begun[i] and is_ready(limbs[i], has_begun)
  }

  claim every n, limb in limbs {
    has_begun[n]
      or not is_ready(limb, has_begun)
      or (result is some(i) and limbs[i].branch.stroke <= limb.branch.stroke)
  }

  var oldest: Size? = none
  for i, limb in limbs {
    if has_begun[i] or not is_ready(limb, has_begun) { continue }
    if oldest is some(other) and limbs[other].branch.stroke <= limb.branch.stroke { continue }
    oldest = i
  }

  oldest
}

fn is_ready(limb: Limb, has_begun: [Bool]) -> Bool {
  if limb.branch.parent is :branch(at) { has_begun[at.branch] } else { true }
}

// Gives each joint the lag of its limb.
fn joint_lags(skeleton: Skeleton, limb_lags: [Int]) -> List<Int> {
  proved require are_parents_first(skeleton.limbs) and limb_lags.size == skeleton.limbs.size
  proved require every i, limb in skeleton.limbs {
    0 <= parent_lag(limb, limb_lags) <= limb_lags[i]
  }

  claim result.size == skeleton.joints.size and are_lags_carried(skeleton.joints, result)
  claim every i, limb in skeleton.limbs {
    every joint in limb.thread..limb.end() { result[joint] == limb_lags[i] }
  }

  var lags: List<Int> = [0]
  for i, limb in skeleton.limbs {
    invariant lags.size == if i == 0 { 1 } else { skeleton.limbs[i - 1].end() }
    invariant every n in 0..i {
      skeleton.limbs[n].end() <= lags.size
        and every joint in skeleton.limbs[n].thread..skeleton.limbs[n].end() {
          lags[joint] == limb_lags[n]
        }
    }

    // Each joint waits only for its own limb and for the attachment, which has the parent's lag.
    prove lags[limb.attachment] == parent_lag(limb, limb_lags)
    prove every joint in limb.thread..limb.end() { is_of_limb(limb, skeleton.joints, joint) } by {
      hangs_within(limb, skeleton.joints, joint)
    }

    lags.grow_by(limb.end() - limb.thread, limb_lags[i])
  }

  lags
}
