// Asks for hints along random climbs of every daily wall from 2027 to 2036, and fails if one gives
// up where there's a way to the top, or passes over a spool that's on one. It takes a few minutes.
import parallel
import random
import time { Date }
import /site/src/rules/climb { Climb }
import /site/src/rules/dictionary { is_unsuggested }
import /site/src/rules/hints { plan_for_hint }
import /site/src/rules/levels { daily }
import /site/src/rules/pose { Pose }
import /site/src/rules/search { playable_moves, spell_out }
import /site/src/rules/spools { previewed_spools }
import /site/src/rules/wall { Wall }

const climbs_a_day = 8
const words_a_climb = 3

data Findings { hints: Int = 0, traps: Int = 0, fetches: Int = 0, misses: List<Text> = [] }

// The slow and obvious way, which has no limit. Like a hint, it uses no unsuggested word.
fn has_way_up(climb: Climb) -> Bool {
  var pending: List<Pose> = [climb.pose()], seen = Set<Pose>()
  while pending.pop() is some(pose) {
    if climb.board.is_at_top(pose) { return true }
    if seen.has(pose) { continue }
    seen.add(pose)
    for move in spell_out(climb.board, pose) {
      if not is_unsuggested(move.word) { pending.push(move.pose) }
    }
  }

  false
}

// The climb after a word, if that's suggested, can be played and takes a spool.
fn after_fetching(wall: Wall, start: Climb, word: Str) -> Climb? {
  var climb = copy start
  climb.respell(word)
  if is_unsuggested(word) or previewed_spools(climb, wall.spools).is_empty() { return none }
  climb.play() catch _ { return none }
  climb
}

fn has_spool_on_a_way_up(wall: Wall, climb: Climb) -> Bool {
  spell_out(wall.board, climb.pose())
    .any(move => after_fetching(wall, climb, move.word) is some(after) and has_way_up(after))
}

fn survey(date: Date) -> Findings {
  wall = daily(date).wall()
  board = wall.board
  var findings = Findings {}, rng = random.new(date.day_number())
  for _ in 0..climbs_a_day {
    var climb = Climb(board)
    for _ in 0..words_a_climb {
      moves = spell_out(board, climb.pose())
      climb.respell(moves[rng.below(moves.size)].word)
      climb.play() catch _ { break }
      if climb.is_finished() { break }
      findings.hints += 1
      if plan_for_hint(wall, climb, playable_moves(board, climb.pose()), []) is some(plan) {
        if after_fetching(wall, climb, plan[climb.moves.size]) is not none {
          findings.fetches += 1
        } else if plan != wall.verse and has_spool_on_a_way_up(wall, climb) {
          findings.misses.push("a spool, {date}: {climb.words().join(" ")}")
        }
      } else if has_way_up(climb) {
        findings.misses.push("{date}: {climb.words().join(" ")}")
      } else {
        findings.traps += 1
      }
    }
  }

  findings
}

fn main() -> u8 {
  var dates = List<Date>()
  for date in Date { year: 2027, month: 1, day: 1 }.through(Date {
    year: 2036,
    month: 12,
    day: 31,
  }) {
    dates.push(date)
  }

  days = parallel.map(dates, date => survey(date))
  misses = days.flat_map(day => day.misses)
  for miss in misses { Console.print("Gave up on {miss}") }
  (hints, traps) = (days.sum(day => day.hints), days.sum(day => day.traps))
  fetches = days.sum(day => day.fetches)
  Console.print("{hints} hints, {fetches} toward spools, {traps} in traps, {misses.size} missed")
  if misses.is_empty() { 0 } else { 1 }
}
