// The canvas that the drawing is made and hatched on.
import browser
import ./camera { Camera, drawing_view, hatching_view }
import ./colors { herbarium }
import ./paint_egg { paint_hatchling }
import ./point { Point }
import ./studio

// The canvas's size in CSS pixels.
var size = Point { x: 800.0, y: 600.0 }

live drawn = studio.drawing.bounds()

live shown = if studio.plant is some(plant) and studio.frame is some(frame) {
  hatching_view(plant, frame, studio.playback.progress, @drawn)
} else {
  drawing_view(@drawn)
}

live camera = Camera.fitting(@shown, @size)

fn watch_size(canvas: HTMLCanvasElement) {
  ResizeObserver(_ => {
    box = canvas.get_bounding_client_rect()
    @size = Point { x: max(box.width, 1.0), y: max(box.height, 1.0) }
  }).observe(canvas)
}

task repaint {
  restart on @size, studio.drawing, studio.playback.progress

  await next_draw()
  canvas = document.element("canvas#sheet")
  density = window.device_pixel_ratio
  (width, height) = ((@size.x * density).to_int_clamped(1), (@size.y * density).to_int_clamped(1))
  if canvas.width != width { canvas.width = width }
  if canvas.height != height { canvas.height = height }
  pen = canvas.get_context("2d") else return
  pen.reset_transform()
  pen.fill_style = herbarium.paper.css()
  pen.fill_rect(0, 0, width, height)
  pen.scale(density, density)
  pen.transform(@camera.scale, 0, 0, @camera.scale, @camera.origin.x, @camera.origin.y)
  if studio.plant is some(plant) and studio.frame is some(frame) {
    paint_hatchling(pen, plant, frame, studio.playback.progress, herbarium)
  }
}

pub view Sheet() {
  <canvas id="sheet" role="img" aria-label="The sheet" on.mount={watch_size(element)}></canvas>
}
