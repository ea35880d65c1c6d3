// The canvas, which is painted afresh in every frame.
import browser
import ./game
import ./paint/brush { Brush }
import ./paint/pegs { paint_pegs }
import ./paint/room { paint_room }
import ./scene/camera { Camera, bench_y }

fn animate(canvas: HTMLCanvasElement) {
  brush = Brush { pen: canvas.get_context("2d") else return }
  loop {
    _ = await Window.next_frame()
    (width, height) = (F64(canvas.client_width), F64(canvas.client_height))
    if width == 0.0 or height == 0.0 { continue }
    camera = Camera(game.climb.board, width, height, 0.0)
    aim(canvas, brush, camera)
    paint_room(brush, camera.frame(), bench_y(game.climb.board))
    paint_pegs(brush, camera.frame(), game.climb.board)
  }
}

// Gives the canvas a pixel for each of the screen's, and has the brush draw in the wall's units.
fn aim(canvas: HTMLCanvasElement, brush: Brush, camera: Camera) {
  density = min(window.device_pixel_ratio, 2.0)
  width = (camera.width * density).to_int_clamped(1, 16384)
  height = (camera.height * density).to_int_clamped(1, 16384)
  if canvas.width != width { canvas.width = width }
  if canvas.height != height { canvas.height = height }
  (scale, frame) = (camera.scale() * density, camera.frame())
  brush.pen.set_transform(scale, 0, 0, scale, -frame.left * scale, -frame.top * scale)
}

pub view Stage() {
  <canvas
    role="img"
    aria-label="A wall of lettered pegs"
    on.mount={await animate(element)}
  ></canvas>
}
