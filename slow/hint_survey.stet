// Asks for hints along random climbs of every daily wall from 2027 to 2036, and fails if one gives
// up where there's a way to the top. It takes a few minutes.
import parallel
import random
import time { Date }
import /site/src/rules/advice { plan_for }
import /site/src/rules/climb { Climb }
import /site/src/rules/dictionary { is_unsuggested }
import /site/src/rules/levels { daily }
import /site/src/rules/pose { Pose }
import /site/src/rules/search { spell_out }

const climbs_a_day = 8
const words_a_climb = 3

data Findings { hints: Int = 0, traps: Int = 0, misses: List<Text> = [] }

// The slow and obvious way, which has no limit. Like a hint, it uses no unsuggested word.
fn has_way_up(climb: Climb) -> Bool {
  var pending: List<Pose> = [climb.pose()], seen = Set<Pose>()
  while pending.pop() is some(pose) {
    if climb.board.is_at_top(pose) { return true }
    if seen.has(pose) { continue }
    seen.add(pose)
    for move in spell_out(climb.board, pose) {
      if not is_unsuggested(move.word) { pending.push(move.pose) }
    }
  }

  false
}

fn survey(date: Date) -> Findings {
  board = daily(date).wall().board
  var findings = Findings {}, rng = random.new(date.day_number())
  for _ in 0..climbs_a_day {
    var climb = Climb(board)
    for _ in 0..words_a_climb {
      moves = spell_out(board, climb.pose())
      climb.respell(moves[rng.below(moves.size)].word)
      climb.play() catch _ { break }
      if climb.is_finished() { break }
      findings.hints += 1
      if plan_for(climb, []) is not none { continue }
      if has_way_up(climb) {
        findings.misses.push("{date}: {climb.words().join(" ")}")
      } else {
        findings.traps += 1
      }
    }
  }

  findings
}

fn main() -> u8 {
  var dates = List<Date>()
  for date in Date { year: 2027, month: 1, day: 1 }.through(Date {
    year: 2036,
    month: 12,
    day: 31,
  }) {
    dates.push(date)
  }

  days = parallel.map(dates, date => survey(date))
  misses = days.flat_map(day => day.misses)
  for miss in misses { Console.print("Gave up on {miss}") }
  Console.print(
    "{days.sum(day => day.hints)} hints, {days.sum(day => day.traps)} in traps, {misses.size} missed"
  )
  if misses.is_empty() { 0 } else { 1 }
}
