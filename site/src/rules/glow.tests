import ./samples { climb_on }
import ./search { playable_moves }

test "no spool glows once the climb is over, though a word from the top could have taken it" {
  climb = climb_on("night-1", "ripe tapir")
  moves = playable_moves(climb.board, climb.pose())
  in_reach = landings_of(climb.board, climb.pose(), moves[0].word.bytes)
  expect in_reach.any(spool => not landings_so_far(climb).has(spool))
  expect glowing_spools(climb, moves, in_reach).is_empty()
}
