// The layout of a botanical plate: a row of stages, all at one scale, with their eggs level.
import ./camera { Camera }
import ./plant { Plant, Progress, grown, hatched }
import ./point { Bounds, Point }
import ./shell { Shell, fallen }

pub const plate_width = 2400.0

// The room round the row of figures, for the border, the captions and the title.
const side_margin = 110.0
const top_margin = 150.0
const bottom_margin = 370.0

const tallest_row = 950.0
const largest_scale = 3.0

// This keeps the captions of narrow figures apart.
const least_gap = 60.0

pub const fewest_stages = 4
pub const most_stages = 8
pub type StageCount = Int where fewest_stages <= it <= most_stages

// The egg, the egg as it breaks, some stages of the unfolding, and the drawing.
pub fn stages(count: StageCount) -> List<Progress> {
  claim result.size == count and result[0] == 0 and result[count - 1] == grown
  claim every i in 1..result.size { result[i - 1] < result[i] }

  // The busy part of the unfolding is split into equal spells, with a stage in the middle of each.
  spells = count - 3
  var moments: List<Progress> = [0, hatched]
  for i in 0..spells { moments.push(28_000 + 45_000 * (2 * i + 1) / (2 * spells)) }
  moments.push(grown)
  moments
}

// `middle` is how far across the plate the figure's caption goes.
pub data Figure { progress: Progress, camera: Camera, middle: F64 }

// `baseline` is how far down the row of figures ends.
pub data Plate { height: F64, baseline: F64, figures: List<Figure> }

pub fn Plate.new(plant: Plant, count: StageCount) -> Plate {
  moments = stages(count)
  extents = moments.map(progress => extent(plant, progress))
  var row = extents[0]
  for bounds in extents { row = row.joined(bounds) }

  room = plate_width - 2.0 * side_margin
  total_width = extents.sum(bounds => bounds.width())
  scale = min(
    min((room - least_gap * F64(count)) / total_width, tallest_row / row.height()),
    largest_scale,
  )
  gap = (room - total_width * scale) / F64(count)

  var figures = List<Figure>()
  var left = side_margin + gap / 2.0
  for i, bounds in extents {
    origin = Point { x: left - bounds.left * scale, y: top_margin - row.top * scale }
    middle = left + bounds.width() * scale / 2.0
    figures.push(Figure { progress: moments[i], camera: Camera { origin, scale }, middle })
    left += bounds.width() * scale + gap
  }

  baseline = top_margin + row.height() * scale
  Plate { height: (baseline + bottom_margin).ceil(), baseline, figures }
}

// All that's painted for one stage, with room for the thickness of its lines and the small egg.
fn extent(plant: Plant, progress: Progress) -> Bounds {
  lines = Bounds.enclosing(plant.frame(progress).places).widened(22.0)
  if fallen(progress) == 1.0 { return lines }
  shell = Shell.around(plant)
  spread = shell.radius * if fallen(progress) == 0.0 { 1.0 } else { 1.4 }
  lines.joined(Bounds {
    left: shell.middle.x - spread,
    top: shell.top().y,
    right: shell.middle.x + spread,
    bottom: shell.bottom().y + (spread - shell.radius) / 3.0,
  })
}
