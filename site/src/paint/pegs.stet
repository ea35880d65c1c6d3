// The lettered pegs.
import ../rules/board { Board }
import ../rules/lights { Choice }
import ../scene/camera { Frame }
import ../scene/point { Point, center_of, point }
import ./brush { Brush, ink }

const peg_radius = 23.0
const wood = "#a88054"
const end_grain = "#6b4929"

pub fn paint_peg_shadows(brush: Brush, frame: Frame, board: Board) {
  for spot, _ in board.pegs {
    center = center_of(spot) + point(-3.0, 10.0)
    if frame.is_near(center.y, 40.0) { brush.disc(center, peg_radius, "rgb(10 5 0 / 0.35)") }
  }
}

pub fn paint_pegs(brush: Brush, frame: Frame, board: Board) {
  for spot, letter in board.pegs {
    center = center_of(spot)
    if frame.is_near(center.y, 40.0) { paint_plain_peg(brush, center, letter) }
  }
}

pub fn paint_plain_peg(brush: Brush, center: Point, letter: u8) {
  paint_peg(brush, center, letter, wood, end_grain)
}

// A peg in reach has a ring of the next limb's color. It's lit too if it leads to a suggested word.
pub fn paint_choice(brush: Brush, choice: Choice, color: Str, seconds: F64) {
  center = center_of(choice.spot)
  if choice.is_lit {
    brush.glow(center, 54.0, "255 225 160", 0.6 + 0.15 * (3.0 * seconds).sin())
    paint_peg(brush, center, choice.letter, "#fff6dc", color)
    brush.ring(center, peg_radius + 1.0, 4.5, color)
  } else {
    paint_plain_peg(brush, center, choice.letter)
    brush.ring(center, peg_radius + 1.0, 2.5, color)
  }
}

// A peg that the ghost holds.
pub fn paint_held(brush: Brush, center: Point, letter: u8, color: Str) {
  brush.disc(center, peg_radius + 11.0, ink)
  brush.disc(center, peg_radius + 8.5, "#dff2ff")
  brush.disc(center, peg_radius + 4.0, color)
  paint_letter(brush, center, letter)
}

pub fn paint_letter(brush: Brush, center: Point, letter: u8) {
  brush.write("{Char(letter)}", center, 29.0, ink)
}

fn paint_peg(brush: Brush, center: Point, letter: u8, face: Str, side: Str) {
  brush.disc(center + point(0.0, 4.0), peg_radius, side)
  brush.disc(center, peg_radius, face)
  paint_letter(brush, center, letter)
}
