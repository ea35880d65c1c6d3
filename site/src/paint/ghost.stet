// The ghost, which shows where the draft would take the puppet.
import ../rules/pose { Limb }
import ../scene/figure { Figure }
import ../scene/point { Point, point }
import ./brush { Brush }
import ./puppet { color_of, torso }

const mist = "rgb(200 235 255 / 0.7)"
const shade = "#24384a"

pub fn paint_ghost(brush: Brush, ghost: Figure, head: Point, is_worried: Bool) {
  brush.glow(ghost.chest(), 210.0, "150 210 255", 0.2)
  brush.placed(ghost.chest(), () => brush.fill(torso, mist))
  brush.placed(ghost.chest() + head, () => paint_head(brush, is_worried), angle: head.x / 90.0)

  // Each limb has its own color and a dark edge, so that it can be traced through a tangle.
  for limb in reverse Limb.all {
    bones = [ghost.joint(limb), ghost.hinge(limb), ghost.end(limb)]
    brush.line(bones, 16.0, shade)
    brush.line(bones, 10.0, color_of(limb))
    brush.disc(ghost.hinge(limb), 8.0, color_of(limb))
  }
}

fn paint_head(brush: Brush, is_worried: Bool) {
  brush.fill("M-29-17Q-24-52 8-62Q12-40 29-17A33 33 0 1 1-29-17Z", mist)
  for side in [-1.0, 1.0] { brush.oval(point(12.0 * side, -3.0), 4.5, 6.0, shade) }
  brush.stroke(if is_worried { "M-7 20Q0 13 7 20" } else { "M-8 15Q0 22 8 15" }, 3.0, shade)
}
