// Which letters can be typed next, and which of those are lit.
import ./board { passes_through }
import ./climb { Climb }
import ./dictionary { Letter, is_suggestion_for, is_unsuggested, longest_word }
import ./pose { Spot }
import ./search { Move, playable_moves }

// Whether these letters are a move that may be suggested, or can still become one.
pub fn has_suggestion(moves: [Move], letters: Str) -> Bool {
  claim result == any move in moves {
    letters.bytes.is_prefix_of(move.word.bytes) and not is_unsuggested(move.word)
  }

  moves.any(move => is_suggestion_for(move.word, letters))
}

// A letter that can be typed next, and the peg that it would take.
pub data Choice { letter: Letter, spot: Spot, is_lit: Bool }

pub fn choices_for(climb: Climb, moves: [Move]) -> List<Choice> {
  claim every choice in result {
    climb.board.choose(climb.ghost, choice.letter) == choice.spot
  }

  // Every letter that could be typed is offered, and no other.
  spec has_room = not climb.is_finished() and climb.draft.size < longest_word
  claim every letter: Letter {
    (any choice in result { choice.letter == letter })
      == (has_room and climb.board.step(climb.ghost, letter) is not none)
  }

  // A peg is lit exactly when one of the moves that isn't unsuggested goes on with its letter.
  claim every choice in result {
    choice.is_lit == any move in moves {
      (climb.draft.bytes + [choice.letter]).is_prefix_of(move.word.bytes)
        and not is_unsuggested(move.word)
    }
  }

  if climb.is_finished() or climb.draft.size >= longest_word { return [] }
  climb.board.targets(climb.ghost).map((letter, spot) => {
    Choice { letter, spot, is_lit: has_suggestion(moves, "{climb.draft}{Char(letter)}") }
  })
}

pub spec fn has_lit_letter(climb: Climb) -> Bool {
  any choice in choices_for(climb, playable_moves(climb.board, climb.pose())) { choice.is_lit }
}

// Following the lights never leaves a player with only unsuggested words to finish. Either they've
// spelled some other word that can be climbed, or another letter is lit.
pub proof fn lights_lead_to_a_suggested_word(climb: Climb) {
  spec moves = playable_moves(climb.board, climb.pose())

  require not climb.is_finished() and has_suggestion(moves, climb.draft)

  claim (climb.refusal() is none and not is_unsuggested(climb.draft)) or has_lit_letter(climb)

  prove every move in moves {
    is_ahead = climb.draft.bytes.is_prefix_of(move.word.bytes) and move.word != climb.draft
    if is_ahead and not is_unsuggested(move.word) { has_lit_letter(climb) }
  } by {
    next_letter_is_lit(climb, move)
  }
}

proof fn next_letter_is_lit(climb: Climb, move: Move) {
  require playable_moves(climb.board, climb.pose()).has(move) and not is_unsuggested(move.word)
  require climb.draft.bytes.is_prefix_of(move.word.bytes) and move.word != climb.draft
  require not climb.is_finished()
  claim has_lit_letter(climb)

  letter = move.word.bytes[climb.draft.size]
  passes_through(climb.board, climb.pose(), move.word.bytes)
  prove move.word.bytes[..climb.draft.size + 1] == climb.draft.bytes + [letter]
  prove climb.board.step(climb.ghost, letter) is not none
}
