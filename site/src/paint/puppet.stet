// The marionette, jointed in wood.
import ../rules/pose { Limb }
import ../scene/figure { Figure }
import ../scene/point { Point, point }
import ./brush { Brush, ink }

// A limb's mitten or boot, its pegs and its letters all have its color.
pub table color_of(limb: Limb) -> Literal {
  :left_hand  => "#ff8570"
  :right_hand => "#ffc947"
  :left_foot  => "#55d6b8"
  :right_foot => "#a9a4ff"
}

pub type Mood = hopeful | blinking | worried | joyful

const pine = "#ecc48e"
const jacket = "#c23b34"
const breeches = "#35609c"
pub const torso = "M-27-52Q0-60 27-52Q39-46 34-22Q24 10 29 44Q0 62-29 44Q-24 10-34-22Q-39-46-27-52Z"

// `head` is measured from the chest. Forearms and shins go in front of the body, so that even in a
// tangle each mitten and boot can be traced to its limb.
pub fn paint_puppet(brush: Brush, figure: Figure, head: Point, mood: Mood) {
  chest = figure.chest()
  for limb in reverse Limb.all {
    cloth = if limb.is_hand() { jacket } else { breeches }
    paint_bone(brush, figure.joint(limb), figure.hinge(limb), 21.0, cloth)
  }

  paint_bone(brush, chest + point(0.0, -48.0), chest + head, 11.0, pine)
  brush.placed(chest, () => paint_torso(brush))
  for limb in reverse Limb.all {
    paint_lower_limb(brush, figure.hinge(limb), figure.end(limb))
  }

  brush.placed(chest + head, () => paint_head(brush, mood), angle: head.x / 90.0)
}

fn paint_lower_limb(brush: Brush, hinge: Point, end: Point) {
  paint_bone(brush, hinge, end, 15.0, pine)
  brush.disc(hinge, 13.5, ink)
  brush.disc(hinge, 11.0, pine)
  brush.disc(hinge, 3.5, "#8a5a24")
}

fn paint_bone(brush: Brush, from: Point, to: Point, width: F64, color: Str) {
  shine = point(2.0, -3.0)
  brush.line([from, to], width + 5.0, ink)
  brush.line([from, to], width, color)
  brush.line([from + shine, to + shine], width / 4.0, "rgb(255 255 255 / 0.22)")
}

fn paint_torso(brush: Brush) {
  brush.outlined(torso, jacket)
  brush.fill("M-27 22H27L29 44Q0 62-29 44Z", breeches)
  brush.box(-28.0, 17.0, 56.0, 9.0, ink)
  brush.box(-6.0, 15.0, 12.0, 13.0, "#f2bd52", corner: 2.0)
  for y in [-22.0, -4.0] { brush.disc(point(0.0, y), 4.5, "#f2bd52") }
  brush.outlined("M-24-56Q-22-34 0-46Q22-34 24-56Q0-62-24-56Z", "#fff6e0")
}

fn paint_head(brush: Brush, mood: Mood) {
  brush.disc(Point {}, 35.5, ink)
  brush.disc(Point {}, 33.0, "#f6d7a6")
  brush.outlined("M-31-17Q-24-52 8-62Q12-40 31-17Q0-29-31-17Z", "#3f8f5a")
  brush.disc(point(9.0, -63.0), 7.0, "#f2bd52")
  for side in [-1.0, 1.0] {
    brush.disc(point(20.0 * side, 11.0), 7.0, "rgb(235 100 85 / 0.6)")
    brush.placed(point(12.0 * side, -3.0), () => paint_eye(brush, mood))
  }

  brush.oval(point(0.0, 7.0), 5.0, 4.0, "#d98a52")
  match mood {
    :worried => brush.stroke("M-7 21Q0 15 7 21", 3.0, ink)
    :joyful => brush.fill("M-11 14H11Q9 27 0 27T-11 14Z", "#7a2420")
    :hopeful | :blinking => brush.stroke("M-8 17Q0 24 8 17", 3.0, ink)
  }
}

fn paint_eye(brush: Brush, mood: Mood) {
  match mood {
    :joyful => brush.stroke("M-5 2Q0-6 5 2", 3.0, ink)
    :blinking => brush.stroke("M-5 1H5", 3.0, ink)
    :hopeful | :worried => {
      brush.oval(Point {}, 4.5, 6.0, ink)
      brush.disc(point(1.2, -2.4), 1.8, "white")
    }
  }
}

// A mitten or a boot, which is big enough to show the letter of the peg that it covers.
pub fn paint_grip(brush: Brush, figure: Figure, limb: Limb) {
  if limb.is_hand() {
    forearm = figure.end(limb) - figure.hinge(limb)
    brush.placed(
      figure.end(limb),
      () => paint_mitten(brush, limb),
      angle: forearm.x.atan2(-forearm.y),
    )
  } else {
    brush.placed(figure.end(limb), () => paint_boot(brush, limb))
  }
}

fn paint_mitten(brush: Brush, limb: Limb) {
  if not limb.is_left() { brush.mirror() }
  brush.outlined("M-15 23C-32 0-24-28 0-28C14-28 20-18 21-8C36-16 40 4 15 23Z", color_of(limb))
  brush.outlined("M-15 24H15V31H-15Z", "#fff6e0")
}

fn paint_boot(brush: Brush, limb: Limb) {
  if limb.is_left() { brush.mirror() }
  brush.outlined("M-21-22Q0-28 19-22L21-4Q42-4 42 21H-22Q-26 0-21-22Z", color_of(limb))
  brush.outlined("M-22 22H42V26H-22Z", "#fff6e0")
}
