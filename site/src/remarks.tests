import ./rules/search { playable_moves }
import ./rules/sketches { at, sketch }

fn wordless() -> Climb {
  Climb(sketch("""
    .............
    ...q.q.q.q...
    .............
    .............
    ....q...q....
    """))
}

test "a puppet with no word to play is told to go back" {
  climb = wordless()
  expect on_draft(climb, playable_moves(climb.board, climb.pose()))
    == complaint("Every word from here is a dead end. Undo a word.")
}

test "a peg that loses a tie says so" {
  expect on_refused_peg(wordless(), at(7, 3), 'q').text
    == "The left hand takes the Q on its own side."
}
