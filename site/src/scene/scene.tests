import ../rules/levels { nights }
import ../rules/pose { Pose }
import ./point { point }

fn is_on(figure: Figure, pose: Pose) -> Bool {
  Limb.all.all(limb => {
    spot = pose.holds.spot(limb)
    (figure.end(limb) - point(48.0 * F64(spot.column), -84.0 * F64(spot.row))).length() < 0.01
  })
}

fn come_to_rest(edit scene: Scene, climb: Climb, has_reduced_motion: Bool) {
  if has_reduced_motion {
    scene.settle(climb, [])
  } else {
    figures = figures_of(climb)
    for _ in 0..40 { _ = scene.advance(climb, [], figures, 0.1) }
  }

  expect is_on(scene.performer.figure(), climb.pose()) and is_on(scene.ghost, climb.ghost)
  expect scene.ghost_opacity.is_near(if climb.draft.is_empty() { 0.0 } else { 1.0 }, 0.01)
}

test "on every night, the puppet and its ghost come to rest on their pegs, going up and undoing" {
  wall = nights[each(0..nights.size)].wall()
  has_reduced_motion = each(false, true)
  var climb = Climb(wall.board)
  var scene = Scene(climb, [])

  // After the last word, the puppet would leave the pegs for the bench.
  for word in wall.verse[..wall.verse.size - 1] {
    climb.respell(word)
    come_to_rest(edit scene, climb, has_reduced_motion)
    climb.play()
    come_to_rest(edit scene, climb, has_reduced_motion)
  }

  while climb.has_begun() {
    climb.undo_word()
    come_to_rest(edit scene, climb, has_reduced_motion)
  }
}

test "a spool goes on its limb as that lands on it, and back on the wall at an undo" {
  wall = nights[0].wall()
  (floor, climbed) = (Climb(wall.board), Climb.replay(wall.board, ["wake"]))
  (figures, taken) = (figures_of(climbed), wall.spools[..2])
  var scene = Scene(floor, []), counts = List<Int>()
  for _ in 0..40 {
    if scene.advance(climbed, taken, figures, 0.05) { counts.push(scene.worn.size) }
  }

  // W and K take them.
  expect counts == [1, 1, 2, 2]
  _ = scene.advance(floor, [], figures_of(floor), 0.05)
  expect scene.worn.is_empty()
}
