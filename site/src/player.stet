// Plays the plant that's showing, and has the frame that it has got to.
import ./plant { grown }
import ./playback { Playback }
import ./showing
import ./visit

pub var playback = on_arrival()
pub live frame = showing.plant.map(plant => plant.frame(@playback.progress))

// Whether the plant is at rest on its drawing.
pub live is_open = @playback == Playback {}

// A drawing arrives in its egg and hatches, unless the reader has asked for less motion.
fn on_arrival() -> Playback {
  if showing.plant is none or Window.matches_media("(prefers-reduced-motion: reduce)") {
    return Playback {}
  }

  Playback { progress: 0, motion: :unfolding }
}

pub fn hatch_arrival() { @playback = on_arrival() }
pub fn show_open() { @playback = Playback {} }
pub fn toggle() { @playback.toggle() }

pub fn stop_at(progress: Int) {
  @playback = Playback { progress: progress.clamp(0, grown) }
  end_surprise_if_grown()
}

fn end_surprise_if_grown() {
  if @playback.progress == grown { visit.end_surprise() }
}

task play {
  run while @playback.is_moving()

  var last_frame = await Window.next_frame()
  loop {
    now = await Window.next_frame()

    // A hidden tab gets no frames, so a long gap counts as a short one.
    @playback.advance(min(now - last_frame, 100.0), showing.plant?.schedule.duration else 0)
    end_surprise_if_grown()
    last_frame = now
  }
}
