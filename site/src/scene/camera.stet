// Where the room's parts are, and which stretch of it the canvas shows.
import ../rules/board { Board }
import ../rules/lettering { last_column }
import ../rules/pose { column_width, row_height }
import ./point { Point, point }

pub const wall_width = F64(last_column * column_width)
pub const floor_y = 84.0

// The pegs and the posts on either side of them always fit across the canvas.
const least_width = wall_width + 110.0

// How much of a tall wall is shown. A short canvas shows less, to keep the letters readable.
const usual_height = 1000.0
const least_height = 700.0

const floor_depth = 56.0
const headroom = 330.0

// Letters are hard to read at a smaller scale than this.
const readable_scale = 0.5

// The top of the workbench.
pub fn bench_y(board: Board) -> F64 { -F64(Int(board.top_row) * row_height) - 100.0 }

// `width` and `height` are the canvas's, in pixels. `top` is the ceiling of the room.
pub data Camera { width: F64, height: F64, top: F64, focus_y: F64 }

pub fn Camera.new(board: Board, width: F64, height: F64, focus_y: F64) -> Camera {
  Camera { width, height, top: bench_y(board) - headroom, focus_y }
}

// Pixels for each unit. A short wall is shown whole if its letters can still be read.
pub fn Camera.scale(self) -> F64 {
  whole = @height / (floor_y + floor_depth - @top)
  partial = readable_scale.clamp(@height / usual_height, @height / least_height)
  wanted = if whole >= readable_scale { whole } else { partial }
  min(wanted, @width / least_width)
}

// The point at the middle of the canvas, which is as near the focus as the room's ends allow.
pub fn Camera.center(self) -> Point {
  half = @height / @scale() / 2.0
  point(wall_width / 2.0, min(max(@focus_y, @top + half), floor_y + floor_depth - half))
}

pub fn Camera.point_under(self, x: F64, y: F64) -> Point {
  @center() + point(x - @width / 2.0, y - @height / 2.0) * (1.0 / @scale())
}

// The edges of what can be seen, in the wall's units.
pub data Frame { left: F64, top: F64, right: F64, bottom: F64 }

pub fn Camera.frame(self) -> Frame {
  (from, to) = (@point_under(0.0, 0.0), @point_under(@width, @height))
  Frame { left: from.x, top: from.y, right: to.x, bottom: to.y }
}

pub fn Frame.width(self) -> F64 { @right - @left }
pub fn Frame.height(self) -> F64 { @bottom - @top }
pub fn Frame.is_near(self, y: F64, margin: F64) -> Bool { @top - margin < y < @bottom + margin }
