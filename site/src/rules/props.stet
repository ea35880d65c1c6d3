// The things that hang on the workshop's wall, and leave no room for pegs.
import ./pose { Spot }

pub table Kind | half_width: Int | half_height: Int {
  clock        | 70              | 70
  shelf        | 100             | 52
  window       | 84              | 112
  portrait     | 62              | 80
  tools        | 100             | 52
}

pub data Prop { kind: Kind, center: Spot }

// A peg needs this much bare wall around its center.
const clearance = 30

pub fn Prop.covers(self, spot: Spot) -> Bool {
  (spot.x() - @center.x()).abs() < @kind.half_width + clearance
    and (spot.y() - @center.y()).abs() < @kind.half_height + clearance
}

pub fn Prop.crowds(self, other: Prop) -> Bool {
  (other.center.x() - @center.x()).abs() < @kind.half_width + other.kind.half_width + clearance
    and (other.center.y() - @center.y()).abs()
      < @kind.half_height + other.kind.half_height + clearance
}
