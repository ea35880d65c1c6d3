import ../rules/board { Board }
import ../scene/camera { Frame }
import ../scene/point { Point, center_of, point }
import ./brush { Brush, ink }

const peg_radius = 23.0

pub fn paint_pegs(brush: Brush, frame: Frame, board: Board) {
  for spot, letter in board.pegs {
    center = center_of(spot)
    if not frame.is_near(center.y, 40.0) { continue }
    brush.disc(center + point(-3.0, 10.0), peg_radius, "rgb(10 5 0 / 0.35)")
    paint_peg(brush, center, letter, "#b48a5a", "#74502e")
  }
}

fn paint_peg(brush: Brush, center: Point, letter: u8, face: Str, side: Str) {
  brush.disc(center + point(0.0, 4.0), peg_radius, side)
  brush.disc(center, peg_radius, face)
  brush.write("{Char(letter)}", center, 29.0, ink)
}
