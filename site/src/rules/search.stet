// Finds the words that can be spelled from a pose.
import ./board { Board, leads_to, passes_through }
import ./dictionary { Letter, Stem, is_word }
import ./pose { Pose }

// A word, and the pose that it ends in.
pub data Move { word: Text, pose: Pose }

// Whether a move is a built-in word, with the pose that it leads to.
pub spec fn is_spelled(board: Board, start: Pose, move: Move) -> Bool {
  is_word(move.word) and leads_to(board, start, move.word.bytes) == move.pose
}

pub spec fn is_in_reach(board: Board, start: Pose, word: Str) -> Bool {
  is_word(word) and leads_to(board, start, word.bytes) is not none
}

pub spec fn has_word_from(board: Board, pose: Pose) -> Bool {
  any word: Text { is_in_reach(board, pose, word) }
}

// Some first letters that the search has yet to go on from, and the pose that they lead to.
type Branch { stem: Stem, pose: Pose }

spec fn is_ahead(pending: [Branch], word: Str) -> Bool {
  any branch in pending { branch.stem.letters().is_prefix_of(word.bytes) }
}

spec fn has_move_for(moves: [Move], word: Str) -> Bool {
  any move in moves { move.word == word }
}

// Walks the dictionary and the wall together, and stops once it has found `limit` words.
pub fn spell_out(board: Board, start: Pose, limit: Int = Int.max_value()) -> List<Move> {
  claim every move in result { is_spelled(board, start, move) }
  claim result.size >= limit or every word: Text {
    if is_in_reach(board, start, word) { has_move_for(result, word) }
  }

  var found = List<Move>()
  var pending: List<Branch> = [Branch { stem: Stem.empty(), pose: start }]
  while found.size < limit {
    invariant every branch in pending {
      leads_to(board, start, branch.stem.letters()) == branch.pose
    }

    invariant every word: Text {
      if is_in_reach(board, start, word) { has_move_for(found, word) or is_ahead(pending, word) }
    }

    branch = pending.pop() else break
    if branch.stem.word() is some(word) { found.push(Move { word, pose: branch.pose }) }
    branch.fork(board, edit pending)
    prove every word: Text {
      if is_in_reach(board, start, word) and branch.is_short_of(word) { is_ahead(pending, word) }
    } by {
      some_fork_leads_on(board, start, branch, pending, word)
    }
  }

  found
}

spec fn Branch.is_short_of(self, word: Str) -> Bool {
  @stem.letters().size < word.size and @stem.letters().is_prefix_of(word.bytes)
}

spec fn Branch.is_fork_of(self, parent: Branch, board: Board) -> Bool {
  letter = @stem.letters().last() else return false
  @stem.letters() == parent.stem.letters() + [letter] and board.step(parent.pose, letter) == @pose
}

spec fn Branch.has_fork_in(self, board: Board, pending: [Branch], letter: u8) -> Bool {
  if @stem.followed_by(letter) is some(stem) and board.step(@pose, letter) is some(pose) {
    pending.has(Branch { stem, pose })
  }
}

// Adds a branch for each next letter that both the dictionary and the wall allow.
fn Branch.fork(self, board: Board, edit pending: List<Branch>) {
  claim (old pending).is_prefix_of(pending)
  claim every at in (old pending).size..pending.size { pending[at].is_fork_of(self, board) }
  claim every letter: Letter { @has_fork_in(board, pending, letter) }

  for letter in reverse u8('a')..'z' + 1 {
    invariant every done: Letter { done < letter or @has_fork_in(board, pending, done) }

    stem = @stem.followed_by(letter) else continue
    if board.step(@pose, letter) is some(pose) { pending.push(Branch { stem, pose }) }
  }
}

// Forking loses no word: its next letter is in the dictionary, and in reach.
proof fn some_fork_leads_on(
  board: Board,
  start: Pose,
  branch: Branch,
  pending: [Branch],
  word: Str,
) {
  require leads_to(board, start, branch.stem.letters()) == branch.pose
  require every letter: Letter { branch.has_fork_in(board, pending, letter) }
  require is_in_reach(board, start, word) and branch.is_short_of(word)
  claim is_ahead(pending, word)

  size = branch.stem.letters().size
  passes_through(board, start, word.bytes)
  prove branch.stem.followed_by(word.bytes[size]) is not none
}

// A word may end at the top of the wall, or where another word can begin.
pub fn may_rest(board: Board, pose: Pose) -> Bool {
  claim result == (board.is_at_top(pose) or has_word_from(board, pose))

  board.is_at_top(pose) or not spell_out(board, pose, limit: 1).is_empty()
}

// The whole rule for a word: it's built in, it's in reach, and it isn't a dead end.
pub spec fn is_playable(board: Board, start: Pose, move: Move) -> Bool {
  is_spelled(board, start, move) and (board.is_at_top(move.pose) or has_word_from(board, move.pose))
}

// Every word that may be played from a pose, in alphabetical order.
pub fn playable_moves(board: Board, pose: Pose) -> List<Move> {
  claim every move: Move { result.has(move) == is_playable(board, pose, move) }

  spell_out(board, pose).filter(move => may_rest(board, move.pose))
}
