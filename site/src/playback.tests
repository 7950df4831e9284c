// How many tenths of a second it takes to come to rest.
fn tenths_to_play(take playback: Playback, duration: Int) -> Int {
  var tenths = 0
  playback.toggle()
  while playback.is_moving() {
    playback.advance(100.0, duration)
    tenths += 1
  }

  expect playback.progress == grown
  tenths
}

test "a drawing rolls up, cracks its egg, and unfolds at its own pace" {
  expect tenths_to_play(Playback {}, 4000) == 15 + 20 + 50
  expect tenths_to_play(Playback { progress: 0 }, 4000) == 20 + 50
}

test "no unfolding is over in a flash, or drags on" {
  expect tenths_to_play(Playback { progress: hatched }, 1200) == 31
  expect tenths_to_play(Playback { progress: hatched }, 900_000) == 125
}

test "after a pause while it rolls up, a drawing goes on by unfolding" {
  var playback = Playback {}
  playback.toggle()
  playback.advance(750.0, 4000)
  playback.toggle()
  playback.advance(750.0, 4000)
  expect playback == Playback { progress: 50_000, motion: :still }
  playback.toggle()
  expect playback.motion == :unfolding
}
