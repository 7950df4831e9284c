import ./point { Point }
import ./stroke { snapped }

expect [0.0, 0.1, 4000.0, -0.0, -0.1, -4000.0].filter_map(notch_at)
  == [0, 1, 40_000, -1, -2, -40_001]

expect [0.25, 1e-300, 4000.1, F64.nan()].all(place => notch_at(place) is none)

test "every place that the pen can leave is a notch" {
  for twentieths in -80_002..=80_002 {
    expect notch_at(snapped(Point { x: F64(twentieths) / 20.0 + 0.01 }).x) is not none
  }
}
