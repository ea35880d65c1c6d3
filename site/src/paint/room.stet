// The workshop behind the pegs: wallpaper, planks and floor.
import ../scene/camera { Frame, floor_y, wall_width }
import ../scene/point { point, scatter }
import ./brush { Brush, ink }

const plank_width = 96.0
const plank_length = 620.0
const plank_colors = ["#46301f", "#4d3523", "#422c1e", "#503826"]
const pattern_size = 88.0

pub fn paint_room(brush: Brush, frame: Frame, bench_y: F64) {
  paint_wallpaper(brush, frame)
  boarded = Frame { ..frame, top: max(frame.top, bench_y) }
  for column in 0..7 { paint_planks(brush, boarded, column) }
  paint_post(brush, boarded, -84.0)
  paint_post(brush, boarded, wall_width + 48.0)
  if frame.is_near(floor_y, 120.0) { paint_floor(brush, frame) }
}

// The numbers of the tiles of a given size that cover a stretch, and one more.
fn tiles(from: F64, to: F64, size: F64) -> List<Int> {
  first = (from / size).floor().to_int_clamped()
  List.filled_by(((to - from) / size).to_int_clamped(0, 1000) + 3, i => first + i)
}

fn paint_wallpaper(brush: Brush, frame: Frame) {
  brush.box(frame.left, frame.top, frame.width(), frame.height(), "#15262d")
  for column in tiles(frame.left, frame.right, pattern_size) {
    x = F64(column) * pattern_size
    brush.box(x + pattern_size / 2.0 - 2.0, frame.top, 4.0, frame.height(), "#1a2f37")
    for row in tiles(frame.top, frame.bottom, pattern_size) {
      if (row + column) % 2 != 0 { continue }
      y = F64(row) * pattern_size
      brush.fill("M{x} {y}m0-16q3 13 12 16q-9 3-12 16q-3-13-12-16q9-3 12-16", "#203941")
    }
  }
}

fn paint_planks(brush: Brush, frame: Frame, column: Int) {
  left = (F64(column) - 0.5) * plank_width
  stagger = scatter(column + 1) * plank_length
  for number in tiles(frame.top - stagger, frame.bottom - stagger, plank_length) {
    start = F64(number) * plank_length + stagger
    top = max(start, frame.top)
    seed = number * 7 + column
    color = plank_colors[(scatter(seed) * 4.0).to_int_clamped(0, 3)]
    brush.box(left, top, plank_width, start + plank_length - top, color)
    brush.box(left, start + plank_length - 3.0, plank_width, 4.0, "#2a1b12")
  }

  paint_grain(brush, frame, left, column)
  brush.box(left - 1.5, frame.top, 3.0, frame.height(), "#2a1b12")
}

fn paint_grain(brush: Brush, frame: Frame, left: F64, column: Int) {
  for streak in 0..4 {
    phase = 40.0 * scatter(column * 4 + streak)
    points = tiles(frame.top, frame.bottom, 50.0).map(number => {
      y = max(F64(number) * 50.0, frame.top)
      wander = 5.0 * (y / 130.0 + phase).sin() + 2.0 * (y / 47.0 + phase).sin()
      point(left + 15.0 + 22.0 * F64(streak) + wander, y)
    })

    brush.line(points, 2.0, "rgb(20 10 4 / 0.14)")
  }
}

fn paint_post(brush: Brush, frame: Frame, left: F64) {
  brush.box(left - 8.0, frame.top, 56.0, frame.height(), "rgb(0 0 0 / 0.25)")
  brush.box(left, frame.top, 36.0, frame.height(), "#65432a")
  brush.box(left, frame.top, 7.0, frame.height(), "#7a5435")
}

fn paint_floor(brush: Brush, frame: Frame) {
  brush.box(frame.left, floor_y - 30.0, frame.width(), 30.0, "#33231a")
  brush.box(frame.left, floor_y - 30.0, frame.width(), 5.0, "#523a28")
  brush.box(frame.left, floor_y, frame.width(), 200.0, "#1d1410")
  paint_block(brush, -170.0, floor_y - 10.0, "a", "#8c4a42")
  paint_block(brush, -238.0, floor_y - 8.0, "b", "#3c6f69")
  paint_block(brush, -200.0, floor_y - 70.0, "c", "#94763a")

  // The control bar lies where it fell, with the other ends of the strings.
  brush.placed(point(wall_width + 130.0, floor_y + 16.0), () => {
    brush.stroke(
      "M-70 8q-50 22-90 6t-90 8M40 22q-30 16-90 8M70-10q40 10 30 26t40 8",
      2.0,
      "#8d8572",
    )
    brush.stroke("M-40-20L40 22", 12.0, "#6f4c2c")
    brush.stroke("M-70 8L70-10", 13.0, "#8f673d")
  })
}

fn paint_block(brush: Brush, x: F64, y: F64, letter: Str, color: Str) {
  brush.box(x - 30.0, y - 30.0, 60.0, 60.0, color, corner: 6.0)
  brush.box(x - 23.0, y - 23.0, 46.0, 46.0, "rgb(255 240 210 / 0.2)", corner: 3.0)
  brush.write(letter, point(x, y), 32.0, ink)
}
