// What Undo word and Start over have dropped, for Redo to bring back.
import ./progress { Attempt }

// Each entry has just the words and the hints that one press dropped, and the newest is last. They
// follow on from the climb as those presses left it, so any other change to its words ends them.
pub type Setbacks { pub readonly dropped: List<Attempt> = [] }

pub fn Setbacks.new() -> Setbacks { Setbacks {} }

// Undoing a word leaves the hints counted, so there are none to bring back.
pub fn Setbacks.note_undo(edit self, before: Attempt) {
  if before.words.last() is some(word) { @dropped.push(Attempt { words: [word] }) }
}

// There may be nothing to drop, if another tab has started over while this one was asking.
pub fn Setbacks.note_start_over(edit self, before: Attempt) {
  if before != Attempt {} { @dropped.push(before) }
}

// Takes back the newest setback, and gives the attempt that results.
pub fn Setbacks.redo(edit self, current: Attempt) -> Attempt? {
  newest = try @dropped.pop()
  Attempt { words: current.words + newest.words, hints: current.hints.saturating_add(newest.hints) }
}
