// The canvas, which is painted afresh in every frame.
import browser
import ./game
import ./paint/brush { Brush }
import ./paint/pegs { paint_pegs }
import ./paint/room { paint_room }
import ./paint/puppet { paint_grip, paint_puppet }
import ./rules/pose { Limb }
import ./scene/camera { Camera, bench_y }
import ./scene/performer { figures_of }
import ./scene/scene { Scene }

var scene = Scene(game.climb)
live figures = figures_of(game.climb)

fn animate(canvas: HTMLCanvasElement) {
  brush = Brush { pen: canvas.get_context("2d") else return }
  var last_frame = await Window.next_frame()
  loop {
    now = await Window.next_frame()

    // A hidden tab gets no frames, so the gap is limited.
    @scene.advance(game.climb, @figures, min(now - last_frame, 250.0) / 1000.0)
    last_frame = now
    (width, height) = (F64(canvas.client_width), F64(canvas.client_height))
    if width == 0.0 or height == 0.0 { continue }
    camera = Camera(game.climb.board, width, height, @scene.focus_y)
    aim(canvas, brush, camera)
    paint_room(brush, camera.frame(), bench_y(game.climb.board))
    paint_pegs(brush, camera.frame(), game.climb.board)
    paint_puppet(brush, @scene.performer.figure(), @scene.head, :hopeful)
    for limb in Limb.all { paint_grip(brush, @scene.performer.figure(), limb) }
  }
}

// Gives the canvas a pixel for each of the screen's, and has the brush draw in the wall's units.
fn aim(canvas: HTMLCanvasElement, brush: Brush, camera: Camera) {
  density = min(window.device_pixel_ratio, 2.0)
  width = (camera.width * density).to_int_clamped(1, 16384)
  height = (camera.height * density).to_int_clamped(1, 16384)
  if canvas.width != width { canvas.width = width }
  if canvas.height != height { canvas.height = height }
  (scale, frame) = (camera.scale() * density, camera.frame())
  brush.pen.set_transform(scale, 0, 0, scale, -frame.left * scale, -frame.top * scale)
}

pub view Stage() {
  <canvas
    role="img"
    aria-label="A wall of lettered pegs"
    on.mount={await animate(element)}
  ></canvas>
}
