import ./climb { Climb }
import ./levels { nights }

const word_file: Str = embed "words.txt"

// The slow and obvious way, which tries every word in the file.
fn spellable_words(board: Board, pose: Pose) -> List<Move> {
  word_file.words().list().filter_map(word => Move { word, pose: try board.follow(pose, word) })
}

fn is_dead_end(board: Board, pose: Pose) -> Bool {
  for word in word_file.words() {
    if board.follow(pose, word) is not none { return false }
  }

  not board.is_at_top(pose)
}

test "along a winding climb, the search finds just what trying every word finds" {
  set_time_limit(2m)
  var climb = Climb(nights[6].wall().board), dead_ends = 0
  for turn in 1..=12 {
    spellable = spellable_words(climb.board, climb.pose())
    expected = spellable.filter(move => not is_dead_end(climb.board, move.pose))
    expect playable_moves(climb.board, climb.pose()) == expected
    for move in spellable {
      climb.respell(move.word)
      expect (climb.refusal() is none) == expected.has(move)
    }

    dead_ends += spellable.size - expected.size
    climb.respell(expected[turn * 37 % expected.size].word)
    climb.play()
  }

  expect dead_ends > 0
}
