// Paints what the page has worked out about a drawing, in the sheet's own units.
import browser
import math { tau }
import ./inks { Palette }
import ./paint_plant { paint_line, trace_line }
import ./plant { Frame, Plant }
import ./point { Point }
import ./stroke { is_closed }

// A loop fills with color as its two ends come together, like the blade of a leaf.
pub fn paint_blades(pen: CanvasRenderingContext2D, plant: Plant, frame: Frame, palette: Palette) {
  for limb in plant.skeleton.limbs {
    if not is_closed(limb.branch.line) { continue }
    ends = [0, limb.branch.line.size - 1].map(end => frame.curls[limb.joint_at(end)])
    closed = 1.0 - max(max(ends[0], ends[1]), 0.0)
    pen.fill_style = palette.blade.css(0.6 * closed)
    trace_line(pen, frame.line(limb))
    pen.fill()
  }
}

// A stroke that doesn't touch its parent hangs from it by a dotted thread.
pub fn paint_threads(pen: CanvasRenderingContext2D, plant: Plant, frame: Frame, palette: Palette) {
  pen.fill_style = palette.ink.css(0.4)
  pen.begin_path()
  for i, joint in plant.skeleton.joints {
    if not joint.is_ink and i % 2 == 0 { trace_dot(pen, frame.places[i], 1.2) }
  }

  pen.fill()
}

// A pin shows where each stroke is rooted.
pub fn paint_roots(pen: CanvasRenderingContext2D, plant: Plant, frame: Frame, palette: Palette) {
  pen.fill_style = palette.paper.css()
  pen.stroke_style = palette.ink.css()
  pen.line_width = 1.1
  pen.begin_path()
  for limb in plant.skeleton.limbs { trace_dot(pen, frame.places[limb.first], 2.8) }
  pen.fill()
  pen.stroke()
}

// A bead is painted on both of its joints, and the two become one as the loop closes.
pub fn paint_beads(pen: CanvasRenderingContext2D, plant: Plant, frame: Frame, palette: Palette) {
  joints = plant.beads.flat_map(bead => [bead.joint, bead.other])
  paint_beads_at(pen, joints.map(joint => frame.places[joint]), 4.5, palette)
}

pub fn paint_beads_at(
  pen: CanvasRenderingContext2D,
  middles: [Point],
  radius: F64,
  palette: Palette,
) {
  for (color, size) in [(palette.outline, radius + 0.6), (palette.bead, radius - 0.5)] {
    pen.fill_style = color.css()
    for middle in middles {
      pen.begin_path()
      pen.arc(middle.x, middle.y, size, 0, tau)
      pen.fill()
    }
  }
}

fn trace_dot(pen: CanvasRenderingContext2D, middle: Point, radius: F64) {
  pen.move_to(middle.x + radius, middle.y)
  pen.arc(middle.x, middle.y, radius, 0, tau)
}
