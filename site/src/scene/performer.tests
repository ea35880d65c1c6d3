import ../rules/levels { nights }
import ../rules/pose { Limb }

fn is_rigid(figure: Figure) -> Bool {
  Limb.all.all(limb => {
    bones = [figure.hinge(limb) - figure.joint(limb), figure.end(limb) - figure.hinge(limb)]
    bones.all(bone => bone.length().is_near(F64(limb.length) / 2.0, 0.001))
  })
}

test "no drawn limb stretches in any frame, on the way up or sliding back" {
  wall = nights[each(0..nights.size)].wall()
  var performer = Performer.at_end_of(figures_of(Climb(wall.board)))
  for words in [wall.verse.size, 1] {
    figures = figures_of(Climb.replay(wall.board, wall.verse[..words]))
    for _ in 0..1000 {
      performer.advance(figures, 0.016)
      expect is_rigid(performer.figure())
    }

    expect performer.has_caught_up(figures) and performer.figure() == figures.last()
  }
}

test "a word lands one step for each letter" {
  board = nights[0].wall().board
  var performer = Performer.at_end_of(figures_of(Climb(board))), landings = 0
  figures = figures_of(Climb.replay(board, ["wake"]))
  for _ in 0..200 {
    if performer.advance(figures, 0.016) { landings += 1 }
  }

  expect landings == 4
}

test "a word that's undone in mid-step doesn't make the puppet jump" {
  board = nights[0].wall().board
  at_start = figures_of(Climb(board))
  var performer = Performer.at_end_of(at_start)
  performer.advance(figures_of(Climb.replay(board, ["wake"])), 0.1)
  midway = performer.figure()
  performer.advance(at_start, 0.0)
  expect performer.figure() == midway and midway != at_start[0]
  performer.advance(at_start, 1.0)
  expect performer.has_caught_up(at_start)
}
