// A board that comes with a way up.
import ./board { Board, leads_to }
import ./climb { Climb, saved_climb_comes_back }
import ./dictionary { is_unsuggested, is_word }
import ./landings { has_landed, landings_so_far }
import ./pose { Pose }
import ./props { Prop }
import ./spools { Spool, hang_spools, is_full_set, spool_count, taken_spools }

// Where some built-in words lead from the floor, a step for each letter. It makes no use of Climb.
spec fn end_of(board: Board, words: [Text]) -> Pose? {
  last = words.last() else return Pose.start()
  if not is_word(last) { return none }
  leads_to(board, try end_of(board, words[..words.size - 1]), last.bytes)
}

pub spec fn reaches_top(board: Board, words: [Text]) -> Bool {
  end_of(board, words) is some(pose) and board.is_at_top(pose)
}

// Whether the rules accept all of these words in order, and the last one reaches the top.
pub fn is_solution(board: Board, words: [Text]) -> Bool {
  claim if result { reaches_top(board, words) }

  climb = Climb.replay(board, words)
  proof moves_follow_words(climb, climb.moves.size)
  climb.words() == words and climb.is_finished()
}

proof fn moves_follow_words(climb: Climb, count: Int) {
  require 0 <= count <= climb.moves.size
  claim count == 0 or end_of(climb.board, climb.words()[..count]) == climb.moves[count - 1].pose

  if count > 0 { moves_follow_words(climb, count - 1) }
}

pub proof fn finished_climb_is_solution(climb: Climb) {
  claim is_solution(climb.board, climb.words()) == climb.is_finished()

  saved_climb_comes_back(climb)
}

pub type Wall {
  pub readonly board: Board,
  pub readonly verse: List<Text>,
  pub readonly props: List<Prop>,
  pub readonly spools: List<Spool>,
}
  // Every wall can be climbed, by spelling the verse that it was lettered around.
  claim is_solution(@board, @verse) and reaches_top(@board, @verse)
  // The verse is shown at the top, and hints spell it.
  claim every word in @verse { not is_unsuggested(word) }
  // Each limb has a spool, and the verse takes all four.
  claim is_full_set(@spools)
  claim every spool in @spools { has_landed(Climb.replay(@board, @verse), spool) }

// This is the only way to make a wall.
pub fn Wall.checked(take board: Board, take verse: List<Text>, take props: List<Prop>) -> Wall? {
  spec may_show = every word in old verse { not is_unsuggested(word) }
  spec has_room = spools_for(old board, old verse) is not none
  claim (result is not none) == (may_show and is_solution(board, verse) and has_room)

  if verse.any(word => is_unsuggested(word)) { return none }
  if not is_solution(board, verse) { return none }
  spools = try spools_for(board, verse)
  Wall { board, verse, props, spools }
}

fn spools_for(board: Board, verse: [Text]) -> List<Spool>? {
  hang_spools(landings_so_far(Climb.replay(board, verse)), board.top_row)
}

// A good climb gains eight rows in three words. The verse always makes par, so it can be done.
pub fn Wall.par(self) -> Int {
  claim result >= @verse.size

  max(@verse.size, (3 * Int(@board.top_row)).ceil_div(8))
}

// No wall asks a player to choose between its spools and its par.
pub proof fn all_spools_come_home_within_par(wall: Wall) {
  spec climb = Climb.replay(wall.board, wall.verse)
  claim climb.is_finished() and climb.moves.size <= wall.par()
  claim taken_spools(climb, wall.spools).size == spool_count
}
