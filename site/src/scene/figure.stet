// The puppet as it's drawn, which may be partway between two poses.
import ../rules/board { Board }
import ../rules/pose { Limb, Pose }
import ./point { Point, center_of, point }

// Where each limb ends, in the order of `Limb.all`.
pub data Figure { ends: List<Point> } where ends.size == 4

pub fn Figure.of(pose: Pose) -> Figure {
  Figure { ends: Limb.all.map(limb => center_of(pose.holds.spot(limb))) }
}

pub fn Figure.end(self, limb: Limb) -> Point { @ends[Int(limb)] }

pub fn Figure.chest(self) -> Point { (@ends[0] + @ends[1] + @ends[2] + @ends[3]) * 0.25 }

pub fn Figure.joint(self, limb: Limb) -> Point {
  @chest() + point(F64(limb.joint_x), -F64(limb.joint_y))
}

// Every end moves in a straight line, and so then does every joint. A limb that fits at both ends
// of such a move also fits all the way between, which wouldn't be so if it swung in an arc.
pub fn Figure.toward(self, goal: Figure, share: F64) -> Figure {
  Figure { ends: Limb.all.map(limb => @end(limb).toward(goal.end(limb), share)) }
}

// The elbow or the knee. A limb is two rigid halves, and always folds the same way.
pub fn Figure.hinge(self, limb: Limb) -> Point {
  span = @end(limb) - @joint(limb)
  along = if span.length() == 0.0 { point(0.0, 1.0) } else { span * (1.0 / span.length()) }
  slack = max(0.0, F64(limb.length).powi(2) - span.length().powi(2)).sqrt() / 2.0
  outward = if limb.is_left() == limb.is_hand() { slack } else { -slack }
  @joint(limb) + span * 0.5 + point(along.y, -along.x) * outward
}

pub const upright_head = point(0.0, -100.0)

// A peg any nearer than this to the middle of the head would hide part of the face.
const face_room = 54.0

// Where the head goes, measured from the chest. It cranes to peer out between the pegs.
pub fn Figure.head_offset(self, board: Board) -> Point {
  upright = @chest() + upright_head
  near = board.pegs.keys().map(center_of).filter(peg => (peg - upright).length() < 2.0 * face_room)
  leans = List.filled_by(45, i => point(F64(i % 9 - 4) * 10.0, F64(i / 9 - 3) * 7.0))
  best = leans.min_by(lean => {
    hidden = near.sum(peg => max(0.0, face_room - (upright + lean - peg).length()))
    hidden + 0.2 * lean.length()
  })

  upright_head + (best else Point {})
}

// Where a spool is worn, as a share of the way from the limb's hinge to its end. It keeps as clear
// of the pegs as it can, since they may be drawn over it.
pub fn Figure.spool_share(self, limb: Limb, board: Board) -> F64 {
  near = board.pegs.keys().map(center_of).filter(peg => (peg - @hinge(limb)).length() < 140.0)
  best = [0.45, 0.3, 0.15, 0.0].max_by(share => {
    at = @hinge(limb).toward(@end(limb), share)
    near.map(peg => (peg - at).length()).min() else 0.0
  })

  best else panic("there are shares to choose from")
}
