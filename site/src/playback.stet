// Where the unfolding has got to, and how it moves on as time passes.
import ./plant { Progress, grown, hatched }

const rolling_up_ms = 1500.0
const cracking_ms = 2000.0

pub type Motion = still | rolling_up | unfolding

pub data Playback { progress: Progress = grown, motion: Motion = :still }

pub fn Playback.is_moving(self) -> Bool { @motion != :still }

// A finished drawing has to be rolled into its egg before it can hatch.
pub fn Playback.toggle(edit self) {
  @motion = if @is_moving() {
    :still
  } else if @progress == grown {
    :rolling_up
  } else {
    :unfolding
  }
}

// `duration` is that of the plant's schedule.
pub fn Playback.advance(edit self, ms: F64, duration: Int) {
  match @motion {
    :still => {}
    :rolling_up => {
      @progress = max(@progress - share_of(grown, ms / rolling_up_ms), 0)
      if @progress == 0 { @motion = :unfolding }
    }
    :unfolding => {
      gain = if @progress < hatched {
        share_of(hatched, ms / cracking_ms)
      } else {
        share_of(grown - hatched, ms / unfolding_ms(duration))
      }

      @progress = min(@progress + gain, grown)
      if @progress == grown { @motion = :still }
    }
  }
}

// A long chain of strokes is hurried along, and a single dash is given time to be seen.
fn unfolding_ms(duration: Int) -> F64 { min(2200.0 + F64(duration) * 0.7, 12_500.0) }

fn share_of(whole: Int, share: F64) -> Int { (F64(whole) * share).round().to_int_clamped(0, whole) }
