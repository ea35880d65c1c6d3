test "a string that's been yanked never grows, and comes to hang straight down" {
  frame = each(0.004, 0.016, 0.25)
  knot = point(200.0, -300.0)
  var cord = Cord(Point {}, 8), elapsed = 0.0
  cord.swing(knot, 0.0, 0.0)
  while elapsed < 10.0 {
    cord.swing(knot, 0.0, frame)
    expect (cord.points()[8] - knot).length() < 104.001
    elapsed += frame
  }

  expect (cord.points()[8] - point(200.0, -196.0)).length() < 1.0
}
