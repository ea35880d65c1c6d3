// The puppet's body: where its limbs hold on, and which poses it can take.

// Pegs stand in staggered rows, so two neighbors in a row are two columns apart. Lengths are in
// the wall's own units. Both of these divide by four, which keeps the chest on whole numbers.
pub const column_width = 48
pub const row_height = 84

// A place for a peg. Columns count from the left, and rows from the floor.
pub data Spot { column: u8, row: u8 }

pub fn Spot.x(self) -> Int { Int(@column) * column_width }
pub fn Spot.y(self) -> Int { Int(@row) * row_height }

// A limb hangs from a shoulder or a hip, which is measured from the middle of the chest.
pub table Limb | label: Str   | joint_x: Int | joint_y: Int | length: Int {
  left_hand    | "left hand"  | -24          | 40           | 168
  right_hand   | "right hand" | 24           | 40           | 168
  left_foot    | "left foot"  | -15          | -44          | 176
  right_foot   | "right foot" | 15           | -44          | 176
}

pub fn Limb.is_hand(self) -> Bool { self is :left_hand | :right_hand }
pub fn Limb.is_left(self) -> Bool { self is :left_hand | :left_foot }

// The fixed cycle in which the limbs move.
pub table limb_after(limb: Limb) -> Limb {
  :left_hand  => :right_hand
  :right_hand => :left_foot
  :left_foot  => :right_foot
  :right_foot => :left_hand
}

// A spot for each limb, whether or not a puppet could hold them all at once.
pub data Holds { left_hand: Spot, right_hand: Spot, left_foot: Spot, right_foot: Spot }

pub fn Holds.spot(self, limb: Limb) -> Spot {
  match limb {
    :left_hand => @left_hand
    :right_hand => @right_hand
    :left_foot => @left_foot
    :right_foot => @right_foot
  }
}

pub fn Holds.changed(self, limb: Limb, spot: Spot) -> Holds {
  claim result.spot(limb) == spot
  claim every other: Limb { other == limb or result.spot(other) == @spot(other) }

  match limb {
    :left_hand => Holds { ..self, left_hand: spot }
    :right_hand => Holds { ..self, right_hand: spot }
    :left_foot => Holds { ..self, left_foot: spot }
    :right_foot => Holds { ..self, right_foot: spot }
  }
}

// The chest hangs at the middle of the four holds, so moving one limb pulls on the other three.
pub fn Holds.chest_x(self) -> Int {
  (@left_hand.x() + @right_hand.x() + @left_foot.x() + @right_foot.x()) / 4
}

pub fn Holds.chest_y(self) -> Int {
  (@left_hand.y() + @right_hand.y() + @left_foot.y() + @right_foot.y()) / 4
}

// The square of the distance from a limb's joint to its hold.
pub fn Holds.stretch_squared(self, limb: Limb) -> Int {
  across = @spot(limb).x() - (@chest_x() + limb.joint_x)
  up = @spot(limb).y() - (@chest_y() + limb.joint_y)
  across * across + up * up
}

pub fn Holds.fits(self, limb: Limb) -> Bool { @stretch_squared(limb) <= limb.length * limb.length }

// A way that the puppet can really hang, and the limb whose turn it is.
pub type Pose { pub readonly holds: Holds, pub readonly next: Limb }
  // No two limbs share a peg.
  claim every one: Limb {
    every other: Limb { one == other or @holds.spot(one) != @holds.spot(other) }
  }
  // No limb stretches beyond its length.
  claim every limb: Limb { @holds.stretch_squared(limb) <= limb.length * limb.length }

// Every climb begins like this, at the middle of the foot of the wall.
pub fn Pose.start() -> Pose {
  holds = Holds {
    left_hand: Spot { column: 3, row: 3 },
    right_hand: Spot { column: 9, row: 3 },
    left_foot: Spot { column: 4, row: 0 },
    right_foot: Spot { column: 8, row: 0 },
  }

  Pose { holds, next: :left_hand }
}

// Whether the next limb can move to a spot: it's free, and no limb would be overstretched.
pub fn Pose.can_reach(self, spot: Spot) -> Bool {
  spec after = @holds.changed(@next, spot)
  claim result == every limb: Limb {
    @holds.spot(limb) != spot and after.stretch_squared(limb) <= limb.length * limb.length
  }

  moved = @holds.changed(@next, spot)
  Limb.all.all(limb => @holds.spot(limb) != spot and moved.fits(limb))
}

pub fn Pose.moved(self, spot: Spot) -> Pose {
  proved require @can_reach(spot)
  claim result.holds == @holds.changed(@next, spot)
  claim result.next == limb_after(@next)

  Pose { holds: @holds.changed(@next, spot), next: limb_after(@next) }
}

// The row of the higher hand.
pub fn Pose.hand_row(self) -> u8 { max(@holds.left_hand.row, @holds.right_hand.row) }
