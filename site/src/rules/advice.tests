import ./levels { nights }

test "a hint adds one letter, and drops any that disagree" {
  expect hinted_draft("", "wake") == "w"
  expect hinted_draft("wa", "wake") == "wak"
  expect hinted_draft("wok", "wake") == "wa"
  expect hinted_draft(each("wake", "waken"), "wake") == "wake"
}

test "the plan is the verse for as long as the climb keeps to it" {
  wall = nights[1].wall()
  var climb = Climb.replay(wall.board, ["your"])
  climb.respell("st")
  expect plan_for(climb, wall.verse) == wall.verse
}

test "a plan goes on from the player's own letters, on every night" {
  wall = nights[each(0..nights.size)].wall()
  var climb = Climb(wall.board)
  moves = playable_moves(wall.board, climb.pose()).filter(move => move.word[0] != wall.verse[0][0])
  climb.respell(moves[0].word.first_bytes(2))
  expect plan_for(climb, wall.verse) is some(plan) and plan[0].starts_with(climb.draft)
}

test "there's no plan if the top is out of reach, or has been reached" {
  wall = nights[0].wall()
  expect plan_for(Climb(Board { ..wall.board, top_row: 30 }), wall.verse) is none
  expect plan_for(Climb.replay(wall.board, wall.verse), wall.verse) is none
}
