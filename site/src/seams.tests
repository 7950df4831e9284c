import random
import ./allowance { most_steps }
import ./sketches { at }

// It tries every pair of places that the two ends could get to.
fn can_be_zipped(line: [Point]) -> Bool {
  var reached = Set.of([(0, line.size - 1)])
  for left in 0..line.size {
    for right in reverse left..line.size {
      if not reached.has((left, right)) or line[left].distance_to(line[right]) > 10.0 { continue }
      if right - left <= 1 { return true }
      for next in [(left + 1, right), (left, right - 1), (left + 1, right - 1)] {
        reached.add(next)
      }
    }
  }

  false
}

test "a seam is found just where a slow search finds one" (seed: u32) {
  var rng = random.new(seed)
  for _ in 0..50 {
    size = 10 + rng.below(12)
    line = List.filled_by(1 + rng.below(30), _ => at(rng.below(size), rng.below(size)))
    var allowance = Allowance { steps: most_steps }
    expect is_seam(line, edit allowance) == can_be_zipped(line)
  }
}
