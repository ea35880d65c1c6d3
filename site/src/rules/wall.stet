// A board that comes with a way up.
import ./board { Board }
import ./climb { Climb }
import ./props { Prop }

// Whether the rules accept all of these words in order, and the last one reaches the top.
pub fn is_solution(board: Board, words: [Text]) -> Bool {
  climb = Climb.replay(board, words)
  climb.words() == words and climb.is_finished()
}

pub type Wall {
  pub readonly board: Board,
  pub readonly verse: List<Text>,
  pub readonly props: List<Prop>,
}
  // Every wall can be climbed, by spelling the verse that it was lettered around.
  claim is_solution(@board, @verse)

// This is the only way to make a wall.
pub fn Wall.checked(take board: Board, take verse: List<Text>, take props: List<Prop>) -> Wall? {
  claim (result is not none) == is_solution(board, verse)

  if is_solution(board, verse) { Wall { board, verse, props } } else { none }
}

// A good climb gains eight rows in three words. The verse always makes par, so it can be done.
pub fn Wall.par(self) -> Int {
  claim result >= @verse.size

  max(@verse.size, (3 * Int(@board.top_row)).ceil_div(8))
}
