// The canvas, which is painted afresh in every frame.
import browser
import extra/gestures
import ./game
import ./remarks
import ./paint/brush { Brush }
import ./paint/picture { Cues, paint_picture }
import ./rules/pose { row_height }
import ./rules/spools { previewed_spools }
import ./scene/camera { Camera }
import ./scene/point { center_of }
import ./scene/performer { figures_of }
import ./scene/scene { Scene }
import ./sound

// A tap counts if it's this near a peg's center, which is more than the peg's own radius.
const tap_radius = 44.0

var pointers = gestures.Pointers.new()
var scene = Scene(game.climb, game.taken)

// A key's event doesn't give the canvas's width and height, so they're kept from the last frame.
var size: (F64, F64)? = none

live figures = figures_of(game.climb)
live hanging = game.wall.spools.filter(spool => not game.taken.has(spool))

live cues = Cues {
  choices: game.choices,
  glowing: game.glowing,
  previewed: previewed_spools(game.climb, game.wall.spools),
  is_worried: game.remark.tone == :bad,
}

fn animate(canvas: HTMLCanvasElement) {
  brush = Brush { pen: canvas.get_context("2d") else return }
  @scene = Scene(game.climb, game.taken)
  var last_frame = await Window.next_frame()
  loop {
    now = await Window.next_frame()

    // A hidden tab gets no frames, so the gap is limited.
    advance(min(now - last_frame, 250.0) / 1000.0)
    last_frame = now
    if canvas.client_width > 0 and canvas.client_height > 0 { paint(canvas, brush) }
  }
}

fn advance(seconds: F64) {
  had_arrived = @scene.has_arrived()
  if Window.matches_media("(prefers-reduced-motion: reduce)") {
    @scene.settle(game.climb, game.taken)
  } else if @scene.advance(game.climb, game.taken, @figures, seconds) {
    sound.knock()
  }

  if @scene.has_arrived() and not had_arrived { sound.lullaby() }
}

fn paint(canvas: HTMLCanvasElement, brush: Brush) {
  camera = camera_for(F64(canvas.client_width), F64(canvas.client_height))
  @size = (camera.width, camera.height)
  aim(canvas, brush, camera)
  paint_picture(brush, camera.frame(), game.wall, game.climb, @scene, @cues)
}

fn camera_for(width: F64, height: F64) -> Camera {
  Camera(game.wall.board, width, height, @scene.focus_y)
}

// Gives the canvas a pixel for each of the screen's, and has the brush draw in the wall's units.
fn aim(canvas: HTMLCanvasElement, brush: Brush, camera: Camera) {
  density = min(window.device_pixel_ratio, 2.0)
  width = (camera.width * density).to_int_clamped(1, 16384)
  height = (camera.height * density).to_int_clamped(1, 16384)
  if canvas.width != width { canvas.width = width }
  if canvas.height != height { canvas.height = height }
  (scale, frame) = (camera.scale() * density, camera.frame())
  brush.pen.set_transform(scale, 0, 0, scale, -frame.left * scale, -frame.top * scale)
}

fn scout(event: PointerEvent, motion: gestures.Motion) {
  camera = camera_for(event.width, event.height)
  @scene.focus_y = camera.center().y - motion.dy / camera.scale()
  @scene.is_scouting = true
}

// Looks some rows up the wall, or down it if they're negative.
pub fn look_along(rows: i8) {
  (width, height) = @size else return
  @scene.focus_y = camera_for(width, height).center().y - F64(Int(rows) * row_height)
  @scene.is_scouting = true
}

task stop_scouting {
  restart on game.climb

  @scene.is_scouting = false
}

fn tap(event: PointerEvent) {
  at = camera_for(event.width, event.height).point_under(event.x, event.y)
  spots = game.wall.board.pegs.keys()
  game.pick_peg(spots.first_where(spot => (center_of(spot) - at).length() < tap_radius) else return)
}

pub view Stage() {
  <canvas
    key={game.level.id}
    role="img"
    aria-label={remarks.on_picture(game.climb, game.choices, @hanging, game.glowing)}
    on.mount={await animate(element)}
    on.pointerdown={if event.button == 0 { @pointers.press(event) }}
    on.pointermove={if @pointers.move(event) is some(motion) { scout(event, motion) }}
    on.pointerup={if @pointers.lift(event) { tap(event) }}
    on.pointercancel={@pointers.cancel(event)}
    on.wheel={scout(event, gestures.wheel(event))}
  ></canvas>
}
