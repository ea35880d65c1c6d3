// Which spools glow, to show that a word from here would take them.
import ./climb { Climb }
import ./dictionary { is_suggestion_for, is_unsuggested }
import ./landings { landings_of, landings_so_far }
import ./search { Move }
import ./spools { Spool, would_take }

// `moves` are the words that can be played from the puppet's pose, were the climb to go on.
pub fn glowing_spools(climb: Climb, moves: [Move], spools: [Spool]) -> List<Spool> {
  claim every spool: Spool {
    result.has(spool)
      == (spools.has(spool) and not climb.is_finished() and any move in moves {
        climb.draft.bytes.is_prefix_of(move.word.bytes)
          and not is_unsuggested(move.word)
          and would_take(climb, move.word, spool)
      })
  }

  if climb.is_finished() { return [] }
  made = landings_so_far(climb)
  ahead = moves
    .filter(move => is_suggestion_for(move.word, climb.draft))
    .flat_map(move => landings_of(climb.board, climb.pose(), move.word.bytes))
  spools.filter(spool => not made.has(spool) and ahead.has(spool))
}
