// The page's state: the drawing, the plant that it makes, and how far that has unfolded.
import ./plant { Plant, Progress, grown }
import ./playback { Playback }
import ./specimens { Specimen }

pub var drawing = Specimen.fern.drawing(1)
pub var playback = opening_playback()

// There's nothing to hatch until there's both an egg and a stroke.
pub live plant = if @drawing.egg is some(egg) and not @drawing.strokes.is_empty() {
  some(Plant(@drawing.strokes, egg))
} else {
  none
}

pub live frame = @plant.map(plant => plant.frame(@playback.progress))

// The page opens by hatching what's on it, unless its reader has asked for less motion.
fn opening_playback() -> Playback {
  if Window.matches_media("(prefers-reduced-motion: reduce)") { return Playback {} }
  Playback { progress: 0, motion: :unfolding }
}

pub fn play_or_pause() {
  if @plant is not none { @playback.toggle() }
}

pub fn scrub_to(progress: Int) {
  if @plant is not none { @playback = Playback { progress: progress.clamp(0, grown) } }
}

task play {
  run while @playback.is_moving()

  var last_frame = await Window.next_frame()
  loop {
    now = await Window.next_frame()

    // A hidden tab gets no frames, so a long gap counts as a short one.
    @playback.advance(min(now - last_frame, 100.0), @plant?.schedule.duration else 0)
    last_frame = now
  }
}
