import ./sketches { at, sketch }

// The puppet starts on the four pegs marked x.
fn sample() -> Board {
  sketch("""
    .a.a.a.a.a.z.
    ......a.b....
    ...x.a...x...
    ....b.c.c....
    .....a.......
    ....x...x....
    """)
}

test "the highest matching peg in reach is chosen, and not a higher one that's too far" {
  expect sample().choose(Pose.start(), 'a') == at(6, 4)
  expect sample().choose(Pose.start(), 'b') == at(8, 4)
}

test "among level pegs, a limb takes the one on its own side" {
  expect sample().choose(Pose.start(), 'c') == at(6, 2)
  expect sample().choose(Pose.start().moved(at(5, 3)), 'c') == at(8, 2)
}

test "a letter goes nowhere if it's too far, held, missing or no letter at all" {
  expect sample().step(Pose.start(), each('z', 'x', 'q', '?')) is none
}

test "letters move the limbs in turn" {
  pose = sample().follow(Pose.start(), "abb") else panic("out of reach")
  expect Limb.all.map(limb => pose.holds.spot(limb)) == [at(6, 4), at(8, 4), at(4, 2), at(8, 0)]
  expect pose.next == :right_foot
  expect sample().follow(Pose.start(), "aqb") is none
}

test "the targets are one peg for each letter in reach" {
  targets = sample().targets(Pose.start())
  expect targets.keys() == ['a', 'b', 'c']
  expect targets.values() == [at(6, 4), at(8, 4), at(6, 2)]
}
