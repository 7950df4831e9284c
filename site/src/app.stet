import browser
import ./camera { Camera, drawing_view }
import ./colors { herbarium }
import ./paint_plant { paint_plant }
import ./plant { Plant, Progress, grown }
import ./point { Bounds, Point }
import ./specimens { Specimen }

var drawing = Specimen.fern.drawing(1)
var progress: Progress = grown

live plant = Plant(@drawing.strokes, @drawing.egg else Point {})

task repaint {
  restart on @progress

  await next_draw()
  canvas = document.element("canvas#sheet")
  pen = canvas.get_context("2d") else return
  pen.reset()
  pen.fill_style = herbarium.paper.css()
  pen.fill_rect(0, 0, canvas.width, canvas.height)
  camera = Camera.fitting(drawing_view(Bounds.around(Point {}, 0.0)), Point { x: 900.0, y: 640.0 })
  pen.transform(camera.scale, 0, 0, camera.scale, camera.origin.x, camera.origin.y)
  paint_plant(pen, @plant, @plant.frame(@progress), herbarium)
}

view Page() {
  <main>
    <canvas id="sheet" width="900" height="640" role="img" aria-label="The sheet"></canvas>
    <input
      type="range"
      aria-label="Unfolding"
      min="0"
      max={grown}
      step="200"
      value={edit @progress}
    />
  </main>
}
