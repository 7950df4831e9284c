// Paints the egg: the big one that a plant is coiled in, and the small one that marks its base.
import browser
import math { tau }
import random
import ./inks { Rgb, Palette }
import ./paint_details { paint_blades, paint_beads, paint_roots, paint_threads }
import ./paint_plant { paint_halo, paint_line, paint_plant, trace_line }
import ./plant { Frame, Plant, Progress }
import ./point { Point }
import ./shell { Shell, cracked, fallen, rocking, tilt, withered }

const white = Rgb { red: 255.0, green: 255.0, blue: 255.0 }
const small_egg_radius = 15.0

// The plant with whatever is left of its shell. The shell is painted behind it, and then thinly in
// front, so that the coil shows through as if the egg were held up to a lamp.
pub fn paint_hatchling(
  pen: CanvasRenderingContext2D,
  plant: Plant,
  frame: Frame,
  progress: Progress,
  palette: Palette,
) {
  shell = Shell.around(plant)
  pen.save()
  pen.line_cap = :round
  pen.line_join = :round
  turn_about(pen, shell.bottom(), rocking(progress))
  paint_halo(pen, plant, frame, palette)
  paint_halves(pen, shell, progress, palette, 1.0)
  paint_blades(pen, plant, frame, palette)
  paint_threads(pen, plant, frame, palette)
  paint_plant(pen, plant, frame, palette)
  if palette.shows_family { paint_roots(pen, plant, frame, palette) }
  pen.global_alpha = fallen(progress).powi(3)
  paint_small_egg(pen, plant.foot(), palette)
  pen.global_alpha = 1
  paint_beads(pen, plant, frame, palette)
  paint_halves(pen, shell, progress, palette, 0.25)
  if fallen(progress) == 0.0 { paint_crack(pen, shell, cracked(progress), palette) }
  pen.restore()
}

pub fn paint_small_egg(pen: CanvasRenderingContext2D, middle: Point, palette: Palette) {
  shell = Shell { middle, radius: small_egg_radius }
  paint_piece(pen, shell, whole_outline(shell), palette)
}

fn whole_outline(shell: Shell) -> List<Point> { shell.edge(1.0) + shell.edge(-1.0).reversed() }

fn paint_halves(
  pen: CanvasRenderingContext2D,
  shell: Shell,
  progress: Progress,
  palette: Palette,
  opacity: F64,
) {
  if fallen(progress) == 1.0 { return }
  pen.global_alpha = opacity * (1.0 - fallen(progress).powi(3))
  if fallen(progress) == 0.0 {
    paint_piece(pen, shell, whole_outline(shell), palette)
  } else {
    for side in [-1.0, 1.0] {
      pen.save()
      turn_about(pen, shell.bottom(), tilt(side, progress), scale: withered(progress))
      paint_piece(pen, shell, shell.edge(side) + shell.crack(), palette)
      pen.restore()
    }
  }

  pen.global_alpha = 1
}

fn paint_piece(pen: CanvasRenderingContext2D, shell: Shell, outline: [Point], palette: Palette) {
  Shell { middle, radius } = shell
  light = middle - Point { x: 0.35, y: 0.7 } * radius
  sheen = pen.create_radial_gradient(light.x, light.y, 0, light.x, light.y, radius * 1.9)
  sheen.add_color_stop(0, palette.shell.blend(white, 0.6).css())
  sheen.add_color_stop(0.55, palette.shell.css())
  sheen.add_color_stop(1, palette.shell.blend(palette.outline, 0.3).css())
  pen.fill_style = sheen
  pen.stroke_style = palette.outline.css()
  paint_line(pen, outline, 2.4)
  pen.fill()
  pen.save()
  pen.clip()
  paint_speckles(pen, shell, palette)
  pen.restore()
}

fn paint_speckles(pen: CanvasRenderingContext2D, shell: Shell, palette: Palette) {
  var rng = random.new(3)
  pen.fill_style = palette.outline.css(0.3)
  for _ in 0..(shell.radius * 1.2).to_int_clamped(16, 140) {
    x = shell.middle.x + shell.radius * (rng.float() * 2.0 - 1.0)
    y = shell.middle.y + shell.radius * (1.0 - rng.float().powi(2) * 2.4)
    pen.begin_path()
    pen.arc(x, y, 0.5 + shell.radius * 0.018 * rng.float().powi(2), 0, tau)
    pen.fill()
  }
}

fn paint_crack(pen: CanvasRenderingContext2D, shell: Shell, share: F64, palette: Palette) {
  crack = shell.crack()
  reached = (share * F64(crack.size)).ceil().to_int_clamped(0, crack.size)
  if reached < 2 { return }
  pen.stroke_style = palette.outline.css()
  paint_line(pen, crack[..reached], 1.8)
}

fn turn_about(pen: CanvasRenderingContext2D, pivot: Point, angle: F64, scale: F64 = 1.0) {
  pen.translate(pivot.x, pivot.y)
  pen.rotate(angle)
  pen.scale(scale, scale)
  pen.translate(-pivot.x, -pivot.y)
}
