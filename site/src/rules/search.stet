// Finds the words that can be spelled from a pose.
import ./board { Board, leads_to }
import ./dictionary { Stem, is_word }
import ./pose { Pose }

// A word, and the pose that it ends in.
pub data Move { word: Text, pose: Pose }

// Walks the dictionary and the wall together, and stops once it has found `limit` words.
pub fn spell_out(board: Board, start: Pose, limit: Int = Int.max_value()) -> List<Move> {
  var found = List<Move>()
  var pending: List<(Stem, Pose)> = [(Stem.empty(), start)]
  while found.size < limit {
    (stem, pose) = pending.pop() else break
    if stem.word() is some(word) { found.push(Move { word, pose }) }
    for letter in reverse u8('a')..='z' {
      longer = stem.followed_by(letter) else continue
      if board.step(pose, letter) is some(after) { pending.push((longer, after)) }
    }
  }

  found
}

pub spec fn has_word_from(board: Board, pose: Pose) -> Bool {
  any word: Text {
    is_word(word) and leads_to(board, pose, word.bytes) is not none
  }
}

// A word may end at the top of the wall, or where another word can begin.
pub fn may_rest(board: Board, pose: Pose) -> Bool {
  claim if result { board.is_at_top(pose) or has_word_from(board, pose) }

  if board.is_at_top(pose) { return true }

  // Checking the search's answer here means that the claim doesn't depend on the search.
  next = spell_out(board, pose, limit: 1).first() else return false
  is_word(next.word) and board.follow(pose, next.word) is not none
}

// Every word that may be played from a pose, in alphabetical order.
pub fn playable_moves(board: Board, pose: Pose) -> List<Move> {
  spell_out(board, pose).filter(move => may_rest(board, move.pose))
}
