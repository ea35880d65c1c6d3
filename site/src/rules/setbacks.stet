// What Undo word and Start over have dropped, for Redo to bring back.
import ./climb { Climb, saved_climb_comes_back }
import ./progress { Attempt }
import ./spools { Spool, taken_spools }

// What one press dropped.
pub data Setback { words: List<Text>, hints: u32 }

// The newest is last. They follow on from the climb as those presses left it, so any other change
// to its words ends them.
pub type Setbacks { pub readonly dropped: List<Setback> = [] }

pub fn Setbacks.new() -> Setbacks { Setbacks {} }

// Undoing a word leaves the hints counted, so there are none to bring back.
pub fn Setbacks.note_undo(edit self, before: Attempt) {
  if before.words.last() is some(word) { @dropped.push(Setback { words: [word], hints: 0 }) }
}

// There may be nothing to drop, if another tab has started over while this one was asking.
pub fn Setbacks.note_start_over(edit self, before: Attempt) {
  if not before.words.is_empty() or before.hints > 0 {
    @dropped.push(Setback { words: before.words, hints: before.hints })
  }
}

// Takes back the newest setback, and gives the attempt that results.
pub fn Setbacks.redo(edit self, current: Attempt) -> Attempt? {
  claim (result is none) == (old @dropped).is_empty()
  claim @dropped == (old @dropped)[..max((old @dropped).size - 1, 0)]
  claim if result is some(redone) and (old @dropped).last() is some(setback) {
    redone.words == current.words + setback.words
      and redone.hints == min(Int(current.hints) + setback.hints, u32.max_value())
      and redone.restarts == current.restarts
  }

  // It never costs a word, and never wins back "No hints".
  claim if result is some(redone) and (old @dropped).last() is some(setback) {
    current.words.is_prefix_of(redone.words) and redone.hints >= max(current.hints, setback.hints)
  }

  newest = try @dropped.pop()
  hints = current.hints.saturating_add(newest.hints)
  Attempt { ..current, words: current.words + newest.words, hints }
}

// What Redo gives and the setbacks that it leaves, when it follows Undo word. `hints` is the count
// by then.
spec fn undo_and_redo(
  earlier: Setbacks,
  climb: Climb,
  before: Attempt,
  hints: u32,
) -> (Attempt?, Setbacks) {
  var setbacks = earlier, undone = climb
  setbacks.note_undo(before)
  undone.undo_word()
  redone = setbacks.redo(Attempt { words: undone.words(), hints })
  (redone, setbacks)
}

// The same, when it follows Start over.
spec fn start_over_and_redo(
  earlier: Setbacks,
  before: Attempt,
  hints: u32,
) -> (Attempt?, Setbacks) {
  var setbacks = earlier
  setbacks.note_start_over(before)
  redone = setbacks.redo(Attempt { hints })
  (redone, setbacks)
}

// The earlier setbacks are left just as they were, so further presses go back through those in
// turn.
pub proof fn redo_takes_back_undo(earlier: Setbacks, climb: Climb, before: Attempt, hints: u32) {
  require before.words == climb.words() and not climb.moves.is_empty()
  claim undo_and_redo(earlier, climb, before, hints) is (some(redone), left)
    and redone.words == before.words
    and redone.hints == hints
    and left == earlier
}

pub proof fn redo_takes_back_start_over(earlier: Setbacks, before: Attempt, hints: u32) {
  require not before.words.is_empty() or before.hints > 0
  claim start_over_and_redo(earlier, before, hints) is (some(redone), left)
    and redone.words == before.words
    and redone.hints == min(Int(before.hints) + hints, u32.max_value())
    and left == earlier
}

// So the puppet is as it was, once the words that Redo gives are replayed.
pub proof fn words_bring_back_pose_and_spools(climb: Climb, spools: [Spool]) {
  spec redone = Climb.replay(climb.board, climb.words())
  claim redone.words() == climb.words() and redone.pose() == climb.pose()
  claim taken_spools(redone, spools) == taken_spools(climb, spools)

  proof saved_climb_comes_back(climb)
}
