// The props. Each is drawn about its center, and within the size that its kind has.
import ../rules/props { Prop }
import ../scene/point { Point, center_of, point, scatter }
import ./brush { Brush, ink }

const oak = "#8a5d35"
const brass = "#c0923c"
const steel = "#9aa6ad"

pub fn paint_prop(brush: Brush, prop: Prop, seconds: F64) {
  brush.placed(center_of(prop.center), () => {
    match prop.kind {
      :clock => paint_clock(brush, seconds)
      :shelf => paint_shelf(brush)
      :window => paint_window(brush, seconds)
      :portrait => paint_portrait(brush, Sitter.all[Int(prop.center.row) % Sitter.all.size])
      :tools => paint_tools(brush)
    }
  })
}

fn paint_clock(brush: Brush, seconds: F64) {
  brush.disc(Point {}, 70.0, ink)
  brush.disc(Point {}, 67.0, oak)
  brush.disc(Point {}, 54.0, "#cfbf9c")
  brush.ring(Point {}, 55.0, 4.0, brass)
  for hour in 0..12 {
    brush.placed(
      Point {},
      () => brush.stroke("M0-46v7", 3.0, ink),
      angle: F64(30 * hour).to_radians(),
    )
  }

  brush.stroke("M-14-22L0 0L30-22", 5.0, ink)
  tick = (6.0 * seconds.floor()).to_radians()
  brush.placed(Point {}, () => brush.stroke("M0 10V-42", 2.0, "#a8322c"), angle: tick)
  brush.disc(Point {}, 5.0, brass)
}

fn paint_shelf(brush: Brush) {
  brush.stroke("M52-8L42-48M64-8L72-46", 5.0, "#c9a26b")
  brush.stroke("M44-40L42-48M70-38L72-46", 8.0, "#a8423a")
  for i, paint in ["#a8423a", "#3d6a9e", "#4b8a5c"] {
    left = -82.0 + 60.0 * F64(i)
    brush.outlined("M{left} 28v-44h42v44z", paint)
    brush.box(left - 2.0, -22.0, 46.0, 9.0, steel, corner: 3.0)
    brush.box(left + 8.0, -2.0, 26.0, 18.0, "#cfbf9c", corner: 2.0)
  }

  brush.outlined("M-74 40v12l16-12M74 40v12l-16-12M-100 29h200v12h-200z", oak)
}

fn paint_window(brush: Brush, seconds: F64) {
  brush.glow(Point {}, 260.0, "130 175 255", 0.22)
  brush.outlined("M-76 100V-34a76 76 0 0 1 152 0V100Z", oak)
  brush.outlined("M-62 92V-34a62 62 0 0 1 124 0V92Z", "#1d3563")
  for star in 0..12 {
    at = point(108.0 * scatter(star + 3) - 54.0, 110.0 * scatter(star + 40) - 60.0)
    brush.disc(at, 1.7 + 0.7 * (2.0 * seconds + F64(star)).sin(), "#dfe9ff")
  }

  brush.fill("M30-70a21 21 0 1 0 21 30a20 20 0 0 1-21-30", "#f5f0d0")
  brush.fill("M-62 92V64l20-18l20 18v8h16V50l12-26l12 26v22h10l16-14l18 14V92Z", "#0f1c38")
  brush.box(-46.0, 68.0, 8.0, 10.0, "#f2bd52")
  brush.stroke("M0-96V92M-62-16H62", 6.0, oak)
  brush.outlined("M-84 98h168v12h-168z", "#a06f41")
}

// The maker's other puppets, who still have their strings.
table Sitter | coat: Str | hair: Str | hat_color: Str | hat: Str {
  queen      | "#8a4a72" | "#7a4420" | "#c0923c"      | "M-18-32v-18l10 9l8-13l8 13l10-9v18z"
  captain    | "#33558a" | "#b9b2a4" | "#1c1c24"      | "M-42-20Q-20-26 0-54Q20-26 42-20z"
  jester     | "#a8823a" | "#a8502a" | "#a8423a"      | "M-28-18L-40-50L-12-38L0-60L12-38L40-50L28-18z"
}

fn paint_portrait(brush: Brush, sitter: Sitter) {
  brush.outlined("M-60-78h120v156h-120z", brass)
  brush.outlined("M-47-65h94v130h-94z", "#2f4a44")
  brush.stroke("M-30-64V44M0-64V-30M30-64V44", 1.5, "#b9ae94")
  brush.fill("M-38 65Q-36 26 0 26T38 65Z", sitter.coat)
  brush.disc(point(0.0, -8.0), 31.0, sitter.hair)
  brush.disc(point(0.0, 1.0), 25.0, "#d8b98a")
  brush.fill(sitter.hat, sitter.hat_color)
  brush.stroke("M-9-4v3M9-4v3M-6 12q6 5 12 0", 3.5, ink)
}

fn paint_tools(brush: Brush) {
  brush.outlined("M-100-38h200v18h-200z", oak)
  for i, length in [52.0, 62.0, 44.0] {
    x = -76.0 + 34.0 * F64(i)
    brush.outlined("M{x} -12h11v{length}l-11-6z", steel)
    brush.outlined("M{x - 2.0} -12l-2-34q9-10 19 0l-2 34z", "#b5713a")
  }

  brush.outlined("M50-48h12V20H50Z", "#c9a26b")
  brush.outlined("M24 14h64l-4 34H28Z", "#a06f41")
}
