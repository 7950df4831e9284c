// Paints a botanical plate.
import browser
import ./census { Census }
import ./inks { Palette }
import ./paint_egg { paint_hatchling }
import ./plant { Plant }
import ./plate { Plate, StageCount, plate_width }

const serif = `"Iowan Old Style", "Palatino Linotype", Palatino, Georgia, "Liberation Serif", serif`

// Gives the canvas the plate's shape at this width in pixels, and fills it.
pub fn paint_plate(
  canvas: HTMLCanvasElement,
  width: F64,
  plant: Plant,
  count: StageCount,
  title: Str,
  palette: Palette,
) {
  plate = Plate(plant, count)
  zoom = width / plate_width
  canvas.width = width
  canvas.height = (plate.height * zoom).floor()
  pen = canvas.get_context("2d") else return
  pen.scale(zoom, zoom)
  paint_paper(pen, plate, palette)
  for figure in plate.figures {
    pen.save()
    pen.transform(
      figure.camera.scale,
      0,
      0,
      figure.camera.scale,
      figure.camera.origin.x,
      figure.camera.origin.y,
    )
    paint_hatchling(pen, plant, plant.frame(figure.progress), figure.progress, palette)
    pen.restore()
  }

  paint_lettering(pen, plate, title, Census.of(plant), palette)
}

fn paint_paper(pen: CanvasRenderingContext2D, plate: Plate, palette: Palette) {
  pen.fill_style = palette.paper.css()
  pen.fill_rect(0, 0, plate_width, plate.height)
  pen.stroke_style = palette.ink.css()
  for (inset, thickness) in [(50.0, 4.0), (62.0, 1.5)] {
    pen.line_width = thickness
    pen.stroke_rect(inset, inset, plate_width - 2.0 * inset, plate.height - 2.0 * inset)
  }
}

fn paint_lettering(
  pen: CanvasRenderingContext2D,
  plate: Plate,
  title: Str,
  census: Census,
  palette: Palette,
) {
  pen.fill_style = palette.ink.css()
  pen.text_align = :center
  pen.font = "italic 32px {serif}"
  for i, figure in plate.figures {
    pen.fill_text("Fig. {i + 1}", figure.middle, plate.baseline + 56.0)
  }

  middle = plate_width / 2.0
  pen.font = "italic 78px {serif}"
  pen.fill_text(title, middle, plate.height - 172.0, plate_width - 300.0)
  pen.font = "30px {serif}"
  legend = "From the egg to the drawing, at one scale. {census.summary()}."
  pen.fill_text(legend, middle, plate.height - 112.0)
}
