import ./climb { Climb }
import ./levels { nights }
import ./samples { wall_of }

const word_file: Str = embed "words.txt"

// The slow and obvious way, which tries every word in the file.
fn spellable_words(board: Board, pose: Pose) -> List<Move> {
  word_file.words().list().filter_map(word => Move { word, pose: try board.follow(pose, word) })
}

fn is_dead_end(board: Board, pose: Pose) -> Bool {
  for word in word_file.words() {
    if board.follow(pose, word) is not none { return false }
  }

  not board.is_at_top(pose)
}

// Takes a winding climb, and compares the two at each pose. Returns how many dead ends it saw.
fn compare_along_climb(board: Board, turns: Int) -> Int {
  var climb = Climb(board), dead_ends = 0
  for turn in 1..=turns {
    if climb.is_finished() { break }
    spellable = spellable_words(climb.board, climb.pose())
    expected = spellable.filter(move => not is_dead_end(climb.board, move.pose))
    expect playable_moves(climb.board, climb.pose()) == expected
    for move in spellable {
      climb.respell(move.word)
      expect (climb.refusal() is none) == expected.has(move)
    }

    dead_ends += spellable.size - expected.size
    climb.respell(expected[turn * 37 % expected.size].word)
    climb.play()
  }

  dead_ends
}

test "along a winding climb, the search finds just what trying every word finds" {
  set_time_limit(2m)
  expect compare_along_climb(nights[6].wall().board, 12) > 0
}

test "the search finds the same on the other nights, and on a daily wall" {
  set_time_limit(2m)
  id = each("night-1", "night-2", "night-3", "night-4", "night-5", "night-6", "2027-01-08")
  expect compare_along_climb(wall_of(id).board, 3) > 0
}
