// The canvas that the drawing is made and hatched on.
import browser
import ./camera { Camera, drawing_view, hatching_view }
import ./doubles
import ./looks
import ./player
import ./point { Point }
import ./pointer
import ./scene { paint_scene }
import ./showing
import ./studio
import ./visit

// How many pixels are kept clear at the canvas's edge.
const rim = 4.0

// The canvas's size in CSS pixels.
var size = Point { x: 800.0, y: 600.0 }

live drawn = showing.drawing.bounds()

live shown = if showing.plant is some(plant) and player.frame is some(frame) {
  hatching_view(plant, frame, player.playback.progress, @drawn)
} else {
  drawing_view(@drawn)
}

live camera = Camera.fitting(@shown, @size)

fn watch_size(canvas: HTMLCanvasElement) {
  ResizeObserver(_ => {
    box = canvas.get_bounding_client_rect()
    @size = Point { x: max(box.width, 1.0), y: max(box.height, 1.0) }
  }).observe(canvas)
}

task repaint {
  restart on @size, showing.drawing, player.playback.progress, pointer.acting_gesture, looks.palette

  await next_draw()
  canvas = document.element("canvas#sheet")
  density = window.device_pixel_ratio
  (width, height) = ((@size.x * density).to_int_clamped(1), (@size.y * density).to_int_clamped(1))
  if canvas.width != width { canvas.width = width }
  if canvas.height != height { canvas.height = height }
  pen = canvas.get_context("2d") else return
  pen.reset_transform()
  pen.fill_style = looks.palette.paper.css()
  pen.fill_rect(0, 0, width, height)
  pen.scale(density, density)
  pen.transform(@camera.scale, 0, 0, @camera.scale, @camera.origin.x, @camera.origin.y)
  paint_scene(pen, looks.palette)
}

// A press always brings back the drawing, so this goes by the drawing's view, whatever is showing.
// A pointer that's dragged off the canvas stays at its edge.
fn point_under(pixel: Point) -> Point {
  x = max(min(pixel.x, @size.x - rim), rim)
  y = max(min(pixel.y, @size.y - rim), rim)
  Camera.fitting(drawing_view(@drawn), @size).point_under(Point { x, y })
}

fn press(event: PointerEvent) {
  if event.button != 0 { return }
  pixel = Point { x: event.x, y: event.y }
  pointer.press(event.id, point_under(pixel), pixel, doubles.is_second(event))
}

fn move(event: PointerEvent) {
  for pixel in pixels_passed(event) { pointer.move(event.id, point_under(pixel), pixel) }
}

fn lift(event: PointerEvent) {
  ended = pointer.lift(event.id) else return
  has_changed_drawing = studio.apply(ended)
  if ended.is_tap { doubles.note_tap(ended, has_changed_drawing) }
}

// A busy page gets one event for all the moves that were made since the last. Some browsers tell
// only where those ended.
fn pixels_passed(event: PointerEvent) -> List<Point> {
  last = Point { x: event.x, y: event.y }
  merged = event_of(event.handle)?.as<browser.PointerEvent>() else return [last]
  if not merged.supports("getCoalescedEvents") { return [last] }
  corner = Point { x: event.client_x, y: event.client_y } - last
  moves = merged.get_coalesced_events()
  if moves.is_empty() { return [last] }
  moves.map(it => Point { x: it.client_x, y: it.client_y } - corner)
}

pub view Sheet() {
  <canvas
    id="sheet"
    class="tool-{pointer.tool.name}"
    class.visited={visit.is_on}
    role="img"
    aria-label="The sheet"
    on.mount={watch_size(element)}
    on.pointerdown={press(event)}
    on.pointermove={move(event)}
    on.pointerup={lift(event)}
    on.pointercancel={pointer.lose(event.id)}
  ></canvas>
}
