// What floats in front of the room.
import browser
import ../rules/pose { Limb }
import ../scene/camera { Frame, wall_width }
import ../scene/point { Point, point, scatter }
import ./brush { Brush }
import ./puppet { color_of }

pub fn paint_dust(brush: Brush, frame: Frame, seconds: F64) {
  for mote in 0..36 {
    drift = 30.0 * (seconds / 3.0 + F64(mote)).sin()
    fall = 5000.0 * scatter(mote + 100) + seconds * (5.0 + 9.0 * scatter(mote + 200))

    // The dust is nearer than the wall, so it scrolls faster.
    down = (fall - 1.4 * frame.top).floor_mod(frame.height())
    at = point(frame.left + frame.width() * scatter(mote) + drift, frame.top + down)
    brush.disc(at, 1.2 + 1.8 * scatter(mote + 300), "rgb(255 230 180 / 0.22)")
  }
}

// Darkens the room toward its sides, so that the wall stands out.
pub fn paint_gloom(brush: Brush, frame: Frame) {
  gloom = brush.pen.create_linear_gradient(-600.0, 0, wall_width + 600.0, 0)
  for (stop, opacity) in [(0.0, 0.65), (0.27, 0.0), (0.73, 0.0), (1.0, 0.65)] {
    gloom.add_color_stop(stop, "rgb(6 10 14 / {opacity})")
  }

  brush.pen.fill_style = gloom
  brush.pen.fill_rect(frame.left, frame.top, frame.width(), frame.height())
}

// The letters that were climbed burst from the puppet, and flutter down like confetti.
pub fn paint_confetti(brush: Brush, source: Point, letters: Str, age: F64) {
  for piece in 0..60 {
    angle = 4.4 * scatter(piece + 1) - 2.2
    flight = (180.0 + 420.0 * scatter(piece + 70)) * (1.0 - (-2.5 * age).exp())
    fall = age * age * (25.0 + 30.0 * scatter(piece + 140))
    at = source + point(1.3 * flight * angle.sin(), fall - 0.6 * flight * angle.cos())
    index = piece % letters.size
    color = color_of(Limb.all[index % 4])
    spin = age * (6.0 * scatter(piece + 210) - 3.0)
    brush.placed(
      at,
      () => brush.write("{Char(letters[index])}", Point {}, 36.0, color),
      angle: spin,
    )
  }
}
