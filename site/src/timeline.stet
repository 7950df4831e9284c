// The Hatch button, and the slider that scrubs the unfolding.
import icons { Icon }
import ./plant { grown, hatched }
import ./studio

live progress = studio.playback.progress

live stage = if studio.plant is some(plant) and studio.frame is some(frame) {
  if @progress == grown {
    "As drawn"
  } else if @progress <= hatched {
    "In the egg"
  } else {
    "{plant.open_count(frame)} of {plant.skeleton.limbs.size} open"
  }
} else {
  "Nothing to hatch yet"
}

pub view Timeline() {
  <div class="timeline">
    <button class="primary" disabled={studio.plant is none} on.click={studio.play_or_pause()}>
      if studio.playback.is_moving() {
        <Icon name={icons.pause}/>"Pause"
      } else if 0 < @progress < grown {
        <Icon name={icons.play}/>"Go on"
      } else {
        <Icon name={icons.egg}/>"Hatch"
      }
    </button>
    <input
      type="range"
      aria-label="Unfolding"
      aria-valuetext={@stage}
      min="0"
      max={grown}
      step="250"
      disabled={studio.plant is none}
      value={Int(@progress)}
      on.input={studio.scrub_to(value)}
    />
    <p class="stage">{@stage}</p>
  </div>
}
