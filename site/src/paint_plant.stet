// Paints a frame of a plant, in the sheet's own units.
import browser
import ./inks { Palette }
import ./plant { Frame, Plant }
import ./point { Point }
import ./skeleton { Limb }

const outline_width = 1.1
const dot_width = 9.0
const shades = 10

// Parents are painted last, so that each curl wraps over what's tucked inside it.
pub fn paint_plant(pen: CanvasRenderingContext2D, plant: Plant, frame: Frame, palette: Palette) {
  outline = palette.outline.css()
  for limb in reverse plant.skeleton.limbs {
    line = frame.line(limb)
    runs = runs_of(limb, plant, frame)
    pen.stroke_style = outline
    for run in runs {
      paint_line(pen, line[run.from..run.to + 1], run.width + 2.0 * outline_width)
    }

    ripe = palette.ripe(limb.branch.generation)
    for run in runs {
      pen.stroke_style = ripe.blend(palette.young, F64(run.shade) / F64(shades)).css()
      paint_line(pen, line[run.from..run.to + 1], run.width)
    }
  }
}

// The halo is opaque, so that it's no darker where strokes overlap. It's too faint to need every
// point of a line.
pub fn paint_halo(pen: CanvasRenderingContext2D, plant: Plant, frame: Frame, palette: Palette) {
  pen.stroke_style = palette.paper.blend(palette.halo, 0.15).css()
  for limb in plant.skeleton.limbs {
    line = frame.line(limb)
    paint_line(pen, List.filled_by(line.size / 4 + 2, i => line[min(4 * i, line.size - 1)]), 22.0)
  }
}

// A stretch of a line that's all one width and one shade, and so can be painted in one go.
data Run { from: Int, to: Int, width: F64, shade: Int }

fn runs_of(limb: Limb, plant: Plant, frame: Frame) -> List<Run> {
  // The runs leave no gap. Each starts where the last ended, from one end of the line to the other.
  claim not result.is_empty() and result[0].from == 0
  claim result[result.size - 1].to == limb.branch.line.size - 1
  claim every i in 1..result.size { result[i].from == result[i - 1].to }
  claim every run in result { 0 <= run.from <= run.to < limb.branch.line.size }

  var runs = List<Run>()
  is_dot = limb.branch.line.size == 1
  for point in 0..limb.branch.line.size {
    joint = limb.joint_at(point)
    width = if is_dot { dot_width } else { (girth(plant.coil.loads[joint]) * 3.0).round() / 3.0 }
    shade = (frame.curls[joint] * F64(shades)).round().to_int_clamped(0, shades)
    last = runs.size - 1
    if last >= 0 and runs[last].width == width and runs[last].shade == shade {
      runs[last].to = point
    } else {
      runs.push(Run { from: max(point - 1, 0), to: point, width, shade })
    }
  }

  runs
}

// A stem is thicker the more it carries.
fn girth(load: F64) -> F64 { 1.2 + 0.85 * (load + 7.0).sqrt().sqrt() }

pub fn paint_line(pen: CanvasRenderingContext2D, line: [Point], width: F64) {
  pen.line_width = width
  trace_line(pen, line)
  pen.stroke()
}

// The line starts with a tiny step, or a dot wouldn't be painted at all.
pub fn trace_line(pen: CanvasRenderingContext2D, line: [Point]) {
  pen.begin_path()
  pen.move_to(line[0].x + 0.01, line[0].y)
  for point in line { pen.line_to(point.x, point.y) }
}
