// The spools of thread, on the wall and on a limb.
import math { tau }
import ../rules/pose { Limb }
import ../rules/spools { Spool }
import ../scene/figure { Figure }
import ../scene/point { Point, center_of, point }
import ./brush { Brush, ink }
import ./puppet { color_of }

// A spool hangs just under its peg, where it hides no letter and touches no other peg.
const drop = point(0.0, 46.0)

// A spool's rays can cover part of a peg whose center is nearer to it than this.
pub const rays_clearance = 75.0

const flanges = "M-19-17H19V-12H-19ZM-19 12H19V17H-19Z"
const thread = "M-15-12H15V12H-15Z"

// These tell the spools apart without their colors.
table initials_of(limb: Limb) -> Str {
  :left_hand  => "LH"
  :right_hand => "RH"
  :left_foot  => "LF"
  :right_foot => "RF"
}

pub fn hanging_place(spool: Spool) -> Point { center_of(spool.spot) + drop }

// Draws a spool, on a thread from its peg. One that the ghost has picked up is only an outline.
pub fn paint_hanging(brush: Brush, spool: Spool, is_previewed: Bool) {
  (peg, color) = (center_of(spool.spot), color_of(spool.limb))
  brush.line([peg, peg + drop], 8.0, color)
  brush.placed(peg + drop, () => {
    if is_previewed {
      brush.outlined(flanges + thread, ink)
      brush.stroke(flanges + thread, 2.0, color)
    } else {
      paint_spool(brush, spool.limb)
    }

    brush.label(initials_of(spool.limb), Point {}, 19.0, if is_previewed { color } else { ink })
  })
}

// A lit peg has a soft, round halo, so a spool's glow is a star with sharp rays.
pub fn paint_rays(brush: Brush, spool: Spool, seconds: F64) {
  corners = List.filled_by(24, i => {
    (angle, reach) = (tau * F64(i) / 24.0, if i % 2 == 0 { 41.0 } else { 26.0 })
    "{reach * angle.sin()} {reach * angle.cos()}"
  })

  star = "M{corners.join("L")}Z"
  brush.placed(hanging_place(spool), () => {
    brush.stroke(star, 4.0, color_of(spool.limb))
    brush.fill(star, "white")
  }, angle: 0.3 * seconds)
}

// It's threaded on the forearm or the shin, `share` of the way to the end, and needs no initials.
pub fn paint_worn(brush: Brush, figure: Figure, limb: Limb, share: F64) {
  bone = figure.end(limb) - figure.hinge(limb)
  brush.placed(
    figure.hinge(limb) + bone * share,
    () => {
      paint_spool(brush, limb)
      brush.stroke("M-14-4L14-8M-14 2L14-2M-14 8L14 4", 1.5, "rgb(43 26 18 / 0.5)")
    },
    angle: bone.x.atan2(-bone.y),
    scale: 0.8,
  )
}

fn paint_spool(brush: Brush, limb: Limb) {
  brush.outlined(thread, color_of(limb))
  brush.outlined(flanges, "#ecc48e")
}
