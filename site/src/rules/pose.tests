fn at(column: u8, row: u8) -> Spot { Spot { column, row } }

test "the limbs take turns: both hands, and then both feet" {
  var order = List<Text>(), limb = Pose.start().next
  for _ in 0..5 {
    order.push(limb.label)
    limb = limb_after(limb)
  }

  expect order == ["left hand", "right hand", "left foot", "right foot", "left hand"]
}

test "the chest hangs at the middle of the holds, and a stretch is measured from the joint" {
  holds = Pose.start().holds
  expect (holds.chest_x(), holds.chest_y()) == (288, 126)
  expect holds.stretch_squared(:left_hand) == 120 * 120 + 86 * 86
  expect holds.stretch_squared(:right_foot) == 81 * 81 + 82 * 82
}

test "a limb can't move to a peg that's held, even its own" {
  expect not Pose.start().can_reach(at(4, 0))
  expect not Pose.start().can_reach(at(3, 3))
}

test "an arm reaches only as far as its length" {
  // The arm is 168 long. These pegs would be 161 and 171 from its shoulder.
  expect Pose.start().can_reach(at(8, 4))
  expect not Pose.start().can_reach(at(4, 4))
}

test "a peg is out of reach if the move would overstretch another limb" {
  leaning = Pose.start().moved(at(10, 2))
  pulled = leaning.holds.changed(:right_hand, at(11, 3))
  expect pulled.fits(:right_hand) and not pulled.fits(:left_foot)
  expect not leaning.can_reach(at(11, 3))
}
