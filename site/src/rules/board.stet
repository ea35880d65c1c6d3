// The lettered pegs, and where a letter takes the puppet.
import ./dictionary { Letter }
import ./pose { Limb, Pose, Spot, limb_after }

// The workbench lies just above `top_row`.
pub data Board { pegs: Map<Spot, Letter>, top_row: u8 }

pub fn Board.is_at_top(self, pose: Pose) -> Bool { pose.hand_row() >= @top_row }

// A limb prefers the higher of two pegs. If they're level, it prefers the one on its own side.
pub fn prefers(limb: Limb, one: Spot, other: Spot) -> Bool {
  if one.row != other.row { return one.row > other.row }
  if limb.is_left() { one.column < other.column } else { one.column > other.column }
}

// The peg that a letter sends the next limb to, or none if no peg in reach bears that letter.
pub fn Board.choose(self, pose: Pose, letter: u8) -> Spot? {
  claim if result is some(chosen) { @pegs.get(chosen) == letter and pose.can_reach(chosen) }
  claim every spot, borne in @pegs {
    if borne == letter and pose.can_reach(spot) {
      result is some(chosen) and chosen.row >= spot.row and not prefers(pose.next, spot, chosen)
    }
  }

  var best: Spot? = none
  for spot, borne in @pegs {
    if borne != letter or not pose.can_reach(spot) { continue }
    if best is some(rival) and prefers(pose.next, rival, spot) { continue }
    best = spot
  }

  best
}

pub fn Board.step(self, pose: Pose, letter: u8) -> Pose? {
  claim (result is none) == (@choose(pose, letter) is none)
  claim if result is some(after) {
    after.holds.spot(pose.next) == @choose(pose, letter)
      and after.next == limb_after(pose.next)
      and every limb: Limb {
        limb == pose.next or after.holds.spot(limb) == pose.holds.spot(limb)
      }
  }

  pose.moved(try @choose(pose, letter))
}

// Where some letters lead when each takes one step, or none if one of them is out of reach.
pub spec fn leads_to(board: Board, start: Pose, letters: [u8]) -> Pose? {
  last = letters.last() else return start
  board.step(try leads_to(board, start, letters[..letters.size - 1]), last)
}

// If some letters are in reach, then so are the first few of them.
pub proof fn passes_through(board: Board, start: Pose, letters: [u8]) {
  claim if leads_to(board, start, letters) is not none {
    every count in 0..=letters.size { leads_to(board, start, letters[..count]) is not none }
  }

  if letters.size > 0 { passes_through(board, start, letters[..letters.size - 1]) }
}

pub fn Board.follow(self, start: Pose, letters: [u8]) -> Pose? {
  claim result == leads_to(self, start, letters)

  var pose: Pose? = start
  for letter in letters {
    if pose is some(before) { pose = @step(before, letter) }
  }

  pose
}

// The pegs that the next limb could be sent to, which is one for each letter in reach.
pub fn Board.targets(self, pose: Pose) -> Map<Letter, Spot> {
  claim every letter: Letter { result.get(letter) == @choose(pose, letter) }

  var targets = Map<Letter, Spot>()
  for letter in u8('a')..='z' {
    if @choose(pose, letter) is some(spot) { targets[letter] = spot }
  }

  targets
}
