fn board_of(top_row: u8) -> Board { Board { pegs: Map(), top_row } }

test "a short wall is shown from the floor to the ceiling" {
  frame = Camera(board_of(9), 900.0, 720.0, 0.0).frame()
  expect frame.top.is_near(-1186.0, 0.01) and frame.bottom.is_near(140.0, 0.01)
}

test "on a tall wall the camera follows its focus, but stops at the room's ends" {
  expect Camera(board_of(30), 900.0, 800.0, -900.0).point_under(450.0, 0.0) == point(288.0, -1400.0)
  expect Camera(board_of(30), 900.0, 800.0, 0.0).frame().bottom == 140.0
  expect Camera(board_of(30), 900.0, 800.0, -9000.0).frame().top == -2950.0
}

test "every column shows on a narrow screen" {
  frame = Camera(board_of(30), 320.0, 500.0, 0.0).frame()
  expect frame.left < -30.0 and frame.right > wall_width + 30.0
}
