// The few kinds of mark that the picture is made of.
import browser
import math { tau }
import ../scene/point { Point }

pub const ink = "#2b1a12"

pub data Brush { pen: CanvasRenderingContext2D }

pub fn Brush.disc(self, center: Point, radius: F64, color: Str) {
  @oval(center, radius, radius, color)
}

pub fn Brush.oval(self, center: Point, across: F64, down: F64, color: Str) {
  @pen.fill_style = color
  @pen.begin_path()
  @pen.ellipse(center.x, center.y, across, down, 0, 0, tau)
  @pen.fill()
}

pub fn Brush.ring(self, center: Point, radius: F64, width: F64, color: Str) {
  @pen.begin_path()
  @pen.arc(center.x, center.y, radius, 0, tau)
  @set_stroke(width, color)
  @pen.stroke()
}

pub fn Brush.box(
  self,
  left: F64,
  top: F64,
  width: F64,
  height: F64,
  color: Str,
  corner: F64 = 0.0,
) {
  @pen.fill_style = color
  @pen.begin_path()
  @pen.round_rect(left, top, width, height, corner)
  @pen.fill()
}

pub fn Brush.line(self, points: [Point], width: F64, color: Str) {
  @pen.begin_path()
  for at in points { @pen.line_to(at.x, at.y) }
  @set_stroke(width, color)
  @pen.stroke()
}

// A path is written as it is in SVG.
pub fn Brush.fill(self, path: Str, color: Str) {
  @pen.fill_style = color
  @pen.fill(Path2D(path))
}

pub fn Brush.stroke(self, path: Str, width: F64, color: Str) {
  @set_stroke(width, color)
  @pen.stroke(Path2D(path))
}

// Fills a path, and gives it a dark edge.
pub fn Brush.outlined(self, path: Str, color: Str) {
  @stroke(path, 5.0, ink)
  @fill(path, color)
}

// A pool of light that fades to nothing at its edge. `rgb` is three numbers, as in "255 200 90".
pub fn Brush.glow(self, center: Point, radius: F64, rgb: Str, strength: F64) {
  light = @pen.create_radial_gradient(center.x, center.y, 0, center.x, center.y, radius)
  light.add_color_stop(0, "rgb({rgb} / {strength})")
  light.add_color_stop(0.4, "rgb({rgb} / {strength * 0.4})")
  light.add_color_stop(1, "rgb({rgb} / 0)")
  @pen.fill_style = light
  @pen.fill_rect(center.x - radius, center.y - radius, 2.0 * radius, 2.0 * radius)
}

// Centers capital letters on a point.
pub fn Brush.write(self, text: Str, center: Point, size: F64, color: Str) {
  @write_in("Rockwell, Georgia, 'DejaVu Serif', serif", text, center, size, color)
}

// The same in a plainer face, which won't be taken for a peg's letter.
pub fn Brush.label(self, text: Str, center: Point, size: F64, color: Str) {
  @write_in("Arial, sans-serif", text, center, size, color)
}

fn Brush.write_in(self, face: Str, text: Str, center: Point, size: F64, color: Str) {
  @pen.font = "bold {size}px {face}"
  @pen.text_align = :center
  @pen.fill_style = color
  @pen.fill_text(text.upper_ascii(), center.x, center.y + 0.35 * size)
}

// Draws with the origin moved to a point, and turned and scaled about it.
pub fn Brush.placed(self, origin: Point, draw: fn(), angle: F64 = 0.0, scale: F64 = 1.0) {
  @pen.save()
  @pen.translate(origin.x, origin.y)
  @pen.rotate(angle)
  @pen.scale(scale, scale)
  draw()
  @pen.restore()
}

// Swaps left and right, until the end of the `placed` drawing that it's called in.
pub fn Brush.mirror(self) { @pen.scale(-1, 1) }

pub fn Brush.faded(self, opacity: F64, draw: fn()) {
  @pen.save()
  @pen.global_alpha = @pen.global_alpha * opacity.clamp(0.0, 1.0)
  draw()
  @pen.restore()
}

fn Brush.set_stroke(self, width: F64, color: Str) {
  @pen.line_width = width
  @pen.stroke_style = color
  @pen.line_cap = :round
  @pen.line_join = :round
}
