import ./search { playable_moves }
import ./sketches { at, sketch }

// The puppet starts on the pegs marked q. CAT and then DOG reach the top. DUH is a dead end.
fn sample() -> Board {
  sketch("""
    .....o.g.....
    ......c.a....
    ...q.....q...
    ....t.d.c....
    ...h.b...u...
    ....q...q....
    """)
}

fn spelling(letters: Str) -> Climb {
  var climb = Climb(sample())
  climb.respell(letters)
  climb
}

test "letters move the ghost, and the puppet follows only when the word is played" {
  var climb = spelling("cat")
  expect climb.pose() == Pose.start()
  expect climb.ghost.holds.left_hand == at(6, 4) and climb.ghost.holds.left_foot == at(4, 2)
  climb.play()
  expect climb.pose().holds.right_hand == at(8, 4)
  expect climb.words() == ["cat"] and climb.draft == ""
}

test "the cycle of limbs carries on from one word to the next" {
  var climb = Climb.replay(sample(), ["cat"])
  climb.add_letter('d')
  expect climb.ghost.holds.right_foot == at(6, 2)
}

test "a letter that's out of reach is refused" {
  var climb = spelling("")
  expect climb.add_letter('g') fails LetterRefusal.out_of_reach
}

test "a draft is refused if it's short, isn't a word, or leaves no word to follow" {
  expect spelling("ca").refusal() == :too_short
  expect spelling("acd").refusal() == :unknown
  expect spelling("duh").refusal() == :dead_end
}

test "the climb is over when a word ends with a hand on the top row" {
  var climb = Climb.replay(sample(), ["cat"])
  climb.respell("dog")
  expect not climb.is_finished()
  climb.play()
  expect climb.is_finished()
  expect climb.add_letter('c') fails LetterRefusal.finished
}

test "a word that reaches the top is no dead end, even if no other could follow it" {
  board = sketch("""
    ......c.a....
    ...q.....q...
    ....t........
    .............
    ....q...q....
    """)
  expect Climb.replay(board, ["cat"]).is_finished()
  expect Climb.replay(Board { ..board, top_row: 5 }, ["cat"]).moves.is_empty()
}

test "letters can be deleted and words undone, even when there are none" {
  var climb = Climb.replay(sample(), ["cat"])
  climb.respell("do")
  climb.remove_letter()
  expect climb.draft == "d" and climb.ghost.holds.left_hand == at(6, 4)
  for _ in 0..2 {
    climb.undo_word()
    climb.remove_letter()
    expect climb == Climb(sample())
  }
}

test "a replay stops at the first word that can't be played in full" {
  expect Climb.replay(sample(), ["cats", "dog"]) == Climb(sample())
  expect Climb.replay(sample(), ["cat", "dé", "dog"]).words() == ["cat"]
}

test "the playable words leave out the dead ends" {
  words = playable_moves(sample(), Pose.start()).map(move => move.word)
  expect words.join(" ") == "act bud but butch cab cad cat dub duct dutch tub"
}
