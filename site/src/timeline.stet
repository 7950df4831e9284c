// The Hatch button, and the slider that scrubs the unfolding.
import icons { Icon }
import ./doubles
import ./plant { grown, hatched }
import ./player
import ./showing
import ./studio
import ./visit

live progress = player.playback.progress

live stage = if showing.plant is some(plant) and player.frame is some(frame) {
  if @progress == grown {
    "As drawn"
  } else if @progress <= hatched {
    "In the egg"
  } else if visit.is_surprise {
    "Unfurling"
  } else {
    "{plant.stirring_count(frame)} of {plant.skeleton.limbs.size} unfurling"
  }
} else {
  "Nothing to hatch yet"
}

pub view Timeline() {
  <div class="timeline">
    <MainButton/>

    // A finger moves a slider with no click for doubles.stet to stop. So a double tap that closes a
    // dialog would scrub the plant behind it, unless the second touch were turned away here.
    <input
      type="range"
      aria-label="Unfolding"
      aria-valuetext={@stage}
      min="0"
      max={grown}
      step="250"
      disabled={showing.plant is none}
      value={Int(@progress)}
      on.input={studio.scrub_to(value)}
      on.touchstart={if doubles.is_muted { event.prevent_default() }}
    />
    <p class="stage">{@stage}</p>
  </div>
}

view MainButton() {
  live needs_egg = showing.drawing.egg is none and not showing.drawing.strokes.is_empty()

  <button
    class="primary main-button"
    data-tip={if @needs_egg { "Take the egg" } else { "Hatch or pause" }}
    data-tip-keys={if @needs_egg { "G" } else { "H" }}
    disabled={showing.drawing.strokes.is_empty()}
    on.click={if @needs_egg { studio.pick_tool(:egg) } else { studio.play_or_pause() }}
  >
    if @needs_egg {
      <Icon name={icons.egg}/>"Place the egg"
    } else if player.playback.is_moving() {
      <Icon name={icons.pause}/>"Pause"
    } else if 0 < @progress < grown {
      <Icon name={icons.play}/>"Go on"
    } else {
      <Icon name={icons.sprout}/>"Hatch"
    }
  </button>
}
