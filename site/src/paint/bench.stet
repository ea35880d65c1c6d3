// The workbench at the top of the wall, and what's on it.
import ../scene/camera { wall_width }
import ../scene/point { point }
import ./brush { Brush, ink }
import ./maker { paint_maker }

const overhang = 140.0
const fur = "#d98a3d"

pub fn paint_bench(brush: Brush, bench_y: F64, waking: F64, seconds: F64) {
  flame = point(wall_width + 30.0, bench_y - 112.0)
  flicker = 0.02 * (7.0 * seconds).sin() * (2.3 * seconds).sin()
  brush.glow(flame, 760.0 + 240.0 * waking, "255 180 80", 0.42 + flicker)
  brush.placed(point(410.0, bench_y), () => paint_maker(brush, waking, seconds))
  brush.placed(point(0.0, bench_y), () => paint_slab(brush))
  brush.placed(point(flame.x, bench_y), () => paint_lamp(brush, flicker))
  brush.placed(point(-48.0, bench_y), () => paint_cat(brush, seconds))
}

fn paint_slab(brush: Brush) {
  brush.box(-84.0, 46.0, wall_width + 168.0, 16.0, "rgb(0 0 0 / 0.3)")
  brush.box(-overhang, 0.0, wall_width + 2.0 * overhang, 48.0, "#9a683a", corner: 8.0)
  brush.box(-overhang, 0.0, wall_width + 2.0 * overhang, 12.0, "#d19c5c", corner: 6.0)
  brush.stroke("M-90 28q120-8 240 0M220 36q140 6 260-4M500 24q80-4 170 4", 2.0, "#7a4e28")
}

fn paint_lamp(brush: Brush, flicker: F64) {
  brush.outlined("M-30-2Q-8-10-8-30Q-44-52-16-76H16Q44-52 8-30Q8-10 30-2Z", "#c8922f")
  brush.fill("M-15-78C-48-110-14-140-14-186H14C14-140 48-110 15-78Z", "rgb(255 236 190 / 0.45)")
  brush.glow(point(0.0, -104.0), 110.0, "255 225 150", 0.8)
  brush.fill("M0-82Q-20-96 {flicker * 200.0} -134Q20-96 0-82Z", "#fffbe6")
}

// This is who knocks the puppet down again every night.
fn paint_cat(brush: Brush, seconds: F64) {
  swish = 16.0 * (1.1 * seconds).sin()
  tail = "M-50-16C-84-10-70 50 {swish - 72.0} 100"
  brush.stroke(tail, 20.0, ink)
  brush.stroke(tail, 15.0, fur)
  brush.outlined("M-62-2C-76-80 40-84 40-2Z", fur)
  brush.stroke("M-40-50l8 16M-20-59l4 18M0-58l-1 16", 6.0, "#b0642a")
  brush.outlined("M10-2Q-4-18 6-40L6-64L26-50H40L60-64L60-40Q70-18 56-2Z", fur)
  brush.stroke("M15-28q6 6 12 0M39-28q6 6 12 0M30-17l3 3l3-3", 2.5, ink)
}
