// A cut string, which dangles from the puppet as a chain of beads.
import ./point { Point, point }

const link_length = 13.0
const gravity = 1500.0

// The chain is only stable in short steps.
const longest_step = 1.0 / 90.0

data Bead { at: Point, velocity: Point = Point {} }

pub type Cord { beads: List<Bead> }

pub fn Cord.new(knot: Point, links: Size) -> Cord {
  Cord {
    beads: List.filled_by(links + 1, i => Bead { at: knot + point(0.0, link_length * F64(i)) }),
  }
}

pub fn Cord.points(self) -> List<Point> { @beads.map(bead => bead.at) }

// Moves the tied end to `knot`. The `breeze` pushes sideways, in the same units as gravity.
pub fn Cord.swing(edit self, knot: Point, breeze: F64, seconds: F64) {
  steps = (seconds / longest_step).ceil().to_int_clamped(0, 100)
  for step in 0..steps {
    @beads[0].at = @beads[0].at.toward(knot, 1.0 / F64(steps - step))
    for i in 1..@beads.size { @pull(i, point(breeze, gravity), seconds / F64(steps)) }
  }
}

// A bead flies freely, and is then drawn back to within a link of the one before it.
fn Cord.pull(edit self, index: Int, force: Point, seconds: F64) {
  (bead, leader) = (@beads[index], @beads[index - 1].at)
  free = bead.at + (bead.velocity * (1.0 - 2.0 * seconds) + force * seconds) * seconds
  held = leader.toward(free, link_length / max(link_length, (free - leader).length()))
  @beads[index] = Bead { at: held, velocity: (held - bead.at) * (1.0 / seconds) }

  // It tugs on its leader in return, without which the chain would crack like a whip.
  if index > 1 {
    @beads[index - 1].velocity += (free - held) * (0.9 / seconds)
  }
}
