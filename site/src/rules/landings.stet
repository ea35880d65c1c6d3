// Where the limbs come down along the way, and not only where a word leaves them.
import ./board { Board, leads_to }
import ./climb { Climb }
import ./pose { Limb, Pose, Spot }

pub data Landing { limb: Limb, spot: Spot }

// Whether one of these letters sends that limb to that peg.
pub spec fn makes_landing(board: Board, start: Pose, letters: [u8], landing: Landing) -> Bool {
  any at in 0..letters.size {
    leads_to(board, start, letters[..at]) is some(pose)
      and pose.next == landing.limb
      and board.choose(pose, letters[at]) == landing.spot
  }
}

// One for each letter, in order, as far as they're in reach.
pub fn landings_of(board: Board, start: Pose, letters: [u8]) -> List<Landing> {
  claim every landing: Landing {
    result.has(landing) == makes_landing(board, start, letters, landing)
  }

  var landings = List<Landing>(), pose: Pose? = start
  for at, letter in letters {
    invariant pose == leads_to(board, start, letters[..at])
    invariant every landing: Landing {
      landings.has(landing) == makes_landing(board, start, letters[..at], landing)
    }

    before = pose else continue
    pose = board.step(before, letter)
    if pose is some(after) {
      landings.push(Landing { limb: before.next, spot: after.holds.spot(before.next) })
    }
  }

  landings
}

// Whether a letter of a climbed word has sent that limb to that peg. The draft doesn't count.
pub spec fn has_landed(climb: Climb, landing: Landing) -> Bool {
  any i, move in climb.moves {
    makes_landing(climb.board, climb.pose_before(i), move.word.bytes, landing)
  }
}

pub fn landings_so_far(climb: Climb) -> List<Landing> {
  claim every landing: Landing { result.has(landing) == has_landed(climb, landing) }

  var landings = List<Landing>()
  for i, move in climb.moves {
    landings.append(landings_of(climb.board, climb.pose_before(i), move.word.bytes))
  }

  landings
}
