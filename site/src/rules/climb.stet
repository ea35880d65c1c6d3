// One climb of a wall: the words climbed so far, and the one that's being spelled.
import ./board { Board, leads_to, passes_through }
import ./dictionary { are_letters, is_word, longest_word, shortest_word }
import ./pose { Pose }
import ./search { Move, has_word_from, is_playable, may_rest }

pub type LetterRefusal = finished | too_long | out_of_reach
pub type WordRefusal = too_short | unknown | dead_end

fn pose_after(moves: [Move]) -> Pose { moves.last()?.pose else Pose.start() }

pub type Climb {
  pub readonly board: Board,
  pub readonly moves: List<Move> = [],
  pub readonly draft: Text = "",
  pub readonly ghost: Pose = Pose.start(),
}
  // The puppet has moved only by built-in words, a step for each letter.
  claim every i, move in @moves {
    is_word(move.word) and leads_to(@board, pose_after(@moves[..i]), move.word.bytes) == move.pose
  }
  // No word has left it where no other can begin, unless that's the top.
  claim every move in @moves {
    @board.is_at_top(move.pose) or has_word_from(@board, move.pose)
  }
  // The climb ends with the first word that reaches the top.
  claim every i in 0..@moves.size { not @board.is_at_top(pose_after(@moves[..i])) }
  // The ghost is where the draft leads.
  claim leads_to(@board, pose_after(@moves), @draft.bytes) == @ghost
  // The draft is no more than a word's worth of letters, and nothing is spelled from the top.
  claim are_letters(@draft.bytes) and @draft.size <= longest_word
  claim @draft.is_empty() or not @board.is_at_top(pose_after(@moves))

pub fn Climb.new(take board: Board) -> Climb {
  claim identical(result.board, board) and not result.has_begun()

  Climb { board }
}

// Where the puppet itself is.
pub fn Climb.pose(self) -> Pose { pose_after(@moves) }

// Where it was when the word with this index began.
pub fn Climb.pose_before(self, index: Int) -> Pose { pose_after(@moves[..index]) }

pub fn Climb.has_begun(self) -> Bool { not (@moves.is_empty() and @draft.is_empty()) }

pub fn Climb.is_finished(self) -> Bool {
  // Either hand will do, but it has to be the puppet's own, at the end of a word.
  spec holds = (@moves.last()?.pose else Pose.start()).holds
  claim result == (holds.left_hand.row >= @board.top_row or holds.right_hand.row >= @board.top_row)

  @board.is_at_top(@pose())
}

pub fn Climb.words(self) -> List<Text> { @moves.map(move => move.word) }

pub fn Climb.add_letter(edit self, letter: dictionary.Letter) {
  spec step = (old @board).step(old @ghost, letter)
  spec has_room = not (old self).is_finished() and (old @draft).size < longest_word
  claim succeeds == (has_room and step is not none)
  claim (fails :finished) == (old self).is_finished()
  claim (fails :out_of_reach) == (has_room and step is none)
  claim if succeeds {
    step == @ghost and @draft.bytes == (old @draft).bytes + [letter]
  }

  claim if fails { identical(self, old self) }
  claim @moves == old @moves and identical(@board, old @board)

  if @is_finished() { fail LetterRefusal.finished }
  if @draft.size >= longest_word { fail LetterRefusal.too_long }
  @ghost = @board.step(@ghost, letter) else fail LetterRefusal.out_of_reach
  @draft.push(letter)
}

// Whether all of these letters could be typed from where the puppet is.
pub spec fn Climb.can_spell(self, letters: [u8]) -> Bool {
  (letters.is_empty() or not @is_finished())
    and are_letters(letters)
    and letters.size <= longest_word
    and leads_to(@board, @pose(), letters) is not none
}

// Replaces the draft with as many of these letters as can be added, from the first.
pub fn Climb.respell(edit self, letters: Str) {
  claim @moves == old @moves and identical(@board, old @board)
  claim @draft.bytes.is_prefix_of(letters.bytes)
  claim @draft == letters or not @can_spell(letters.bytes[..@draft.size + 1])
  claim (@draft == letters) == @can_spell(letters.bytes)

  proof passes_through(@board, @pose(), letters.bytes)
  @ghost = @pose()
  @draft = ""
  for character in letters.bytes {
    letter = dictionary.Letter.of(character) else return
    @add_letter(letter) catch _ { return }
  }
}

pub fn Climb.remove_letter(edit self) {
  claim @moves == old @moves and identical(@board, old @board)
  claim @draft.bytes == (old @draft).bytes[..max((old @draft).size - 1, 0)]

  shorter: Text = @draft.first_bytes(max(@draft.size - 1, 0))
  @respell(shorter)
}

// Why the draft can't be climbed, or none if it can.
pub fn Climb.refusal(self) -> WordRefusal? {
  claim (result is none) == is_playable(@board, @pose(), Move { word: @draft, pose: @ghost })
  claim (result == :too_short) == (@draft.size < shortest_word)
  claim if result is not none { (result == :dead_end) == is_word(@draft) }

  if @draft.size < shortest_word { return :too_short }
  if not is_word(@draft) { return :unknown }
  if may_rest(@board, @ghost) { none } else { :dead_end }
}

// The puppet climbs to exactly where its ghost is.
pub fn Climb.play(edit self) {
  claim succeeds == ((old self).refusal() is none)
  claim if fails reason { (old self).refusal() == reason }
  claim if succeeds {
    @pose() == old @ghost and @moves == old @moves + [Move { word: old @draft, pose: old @ghost }]
  }

  claim if succeeds { @draft.is_empty() and identical(@board, old @board) }
  claim if fails { identical(self, old self) }

  if @refusal() is some(reason) { fail reason }
  @moves.push(Move { word: @draft, pose: @ghost })
  @draft = ""
}

pub fn Climb.undo_word(edit self) {
  claim @moves == (old @moves)[..max((old @moves).size - 1, 0)] and @draft.is_empty()
  claim identical(@board, old @board)

  _ = @moves.pop()
  @draft = ""
  @ghost = pose_after(@moves)
}

// Whether the rules allow this word next.
pub spec fn Climb.can_play(self, word: Text) -> Bool {
  pose = leads_to(@board, @pose(), word.bytes) else return false
  not @is_finished() and is_playable(@board, @pose(), Move { word, pose })
}

// Plays these words in order, as far as the rules allow.
pub fn Climb.replay(take board: Board, words: [Text]) -> Climb {
  claim identical(result.board, board) and result.draft.is_empty()
  claim result.words().is_prefix_of(words)
  claim if words.get(result.moves.size) is some(refused) { not result.can_play(refused) }

  var climb = Climb(board)
  for word in words {
    climb.respell(word)
    if climb.draft != word { break }
    climb.play() catch _ { break }
  }

  climb.respell("")
  climb
}

// Saving only the words loses nothing: on the same board, every move comes back.
pub proof fn saved_climb_comes_back(climb: Climb) {
  claim Climb.replay(climb.board, climb.words()).moves == climb.moves

  replayed = Climb.replay(climb.board, climb.words())
  count = replayed.moves.size
  same_words_move_alike(climb, replayed, count)

  // The replay can't have stopped early, since the next word was once played from that very pose.
  if climb.moves.get(count) is some(next) { prove replayed.can_play(next.word) }
}

proof fn same_words_move_alike(one: Climb, other: Climb, count: Int) {
  require identical(one.board, other.board) and other.words().is_prefix_of(one.words())
  require 0 <= count <= other.moves.size
  claim one.moves[..count] == other.moves[..count]

  if count > 0 { same_words_move_alike(one, other, count - 1) }
}
