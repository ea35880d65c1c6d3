// What a press of Hint spells, and the search for a way up that's behind it. A plan is a
// whole climb's words, from the floor to the top.
import ./climb { Climb }
import ./dictionary { are_letters, is_suggestion_for, is_unsuggested }
import ./glow { glowing_spools }
import ./landings { landings_of }
import ./pose { Pose }
import ./search { Move, spell_out }
import ./spools { Spool, would_take }
import ./wall { Wall, is_solution, reaches_top }

// A search for a way up gives up after trying this many poses, so that the page can't hang. Most
// need fewer than ten, and the hardest that's known needs about a thousand.
const search_budget = 2000

// The plan that a press of Hint follows: the verse, or else one that takes a spool, or else any.
// `last` is the plan that the press before it followed.
pub fn plan_for_hint(wall: Wall, climb: Climb, moves: [Move], last: [Text]) -> List<Text>? {
  claim if result is some(plan) { completes(plan, climb) }
  claim if result is some(plan) {
    every at in climb.moves.size..plan.size { not is_unsuggested(plan[at]) }
  }

  // It's the verse while the words and the draft follow that.
  spec next = climb.moves.size
  spec is_on_verse = completes(wall.verse, climb)
  claim if is_on_verse and wall.verse[next].starts_with(climb.draft) { result == wall.verse }

  // Spools never cost a hint, and change it only to a word that goes on from the draft and takes
  // one.
  spec usual = plan_ignoring_spools(climb, if is_on_verse { wall.verse } else { last })
  claim result == usual
    or (result is some(plan)
      and plan[next].starts_with(climb.draft)
      and any spool in wall.spools { would_take(climb, plan[next], spool) })

  words_follow_verse = completes(wall.verse, climb)
  if words_follow_verse and wall.verse[climb.moves.size].starts_with(climb.draft) {
    return wall.verse
  }

  plan_taking_spool(climb, moves, wall.spools, last)
    else plan_ignoring_spools(climb, if words_follow_verse { wall.verse } else { last })
}

// Hint's second choice, a plan whose next word takes a glowing spool. It's the `known` one if that
// will do.
fn plan_taking_spool(climb: Climb, moves: [Move], spools: [Spool], known: [Text]) -> List<Text>? {
  claim if result is some(plan) {
    may_suggest(plan, climb)
      and plan[climb.moves.size].starts_with(climb.draft)
      and any spool in spools { would_take(climb, plan[climb.moves.size], spool) }
  }

  glowing = glowing_spools(climb, moves, spools)
  if glowing.is_empty() { return none }
  if may_suggest(known, climb) and fetches(climb, known[climb.moves.size], glowing) { return known }
  plan = try find_way_up(climb, word => fetches(climb, word, glowing))
  if may_suggest(plan, climb) and fetches(climb, plan[climb.moves.size], glowing) {
    plan
  } else {
    none
  }
}

fn fetches(climb: Climb, word: Str, spools: [Spool]) -> Bool {
  is_suggestion_for(word, climb.draft)
    and landings_of(climb.board, climb.pose(), word.bytes).any(landing => spools.has(landing))
}

// Hint's last choice, any plan at all. It goes on from the draft if it can. It's the `known` plan
// wherever that will do, so a run of hints can't lead in a circle.
pub fn plan_ignoring_spools(climb: Climb, known: [Text]) -> List<Text>? {
  claim if result is some(plan) { completes(plan, climb) }
  claim if may_suggest(known, climb) { result is not none }

  // A hint never spells an unsuggested word, whatever the player has typed or climbed.
  claim if result is some(plan) {
    every at in climb.moves.size..plan.size { not is_unsuggested(plan[at]) }
  }

  is_on_plan = may_suggest(known, climb)
  if is_on_plan and known[climb.moves.size].starts_with(climb.draft) { return known }
  onward = find_way_up(climb, word => word.starts_with(climb.draft))
  if onward is some(plan) and may_suggest(plan, climb) { return plan }
  if is_on_plan { return known }
  if climb.draft.is_empty() { return none }
  fresh = try find_way_up(climb, _ => true)
  if may_suggest(fresh, climb) { fresh } else { none }
}

// Whether a plan begins with the words that have been climbed, and goes on from there to the top.
pub fn completes(plan: [Text], climb: Climb) -> Bool {
  spec goes_on = climb.words().is_prefix_of(plan) and plan.size > climb.moves.size
  claim result == (goes_on and is_solution(climb.board, plan))
  claim if result { reaches_top(climb.board, plan) }

  done = climb.moves.size
  plan.size > done and plan[..done] == climb.words() and is_solution(climb.board, plan)
}

fn may_suggest(plan: [Text], climb: Climb) -> Bool {
  completes(plan, climb) and not plan[climb.moves.size..].any(word => is_unsuggested(word))
}

// Undoing words always brings hints back, since there's a plan anywhere along the verse.
pub proof fn hints_never_fail_on_the_verse(wall: Wall, climb: Climb, moves: [Move], last: [Text]) {
  require identical(climb.board, wall.board)
  require climb.words().is_prefix_of(wall.verse) and climb.moves.size < wall.verse.size
  claim plan_ignoring_spools(climb, wall.verse) is not none
  claim plan_for_hint(wall, climb, moves, last) is not none
}

type Trail { words: List<Text>, pose: Pose }

fn is_higher(one: Trail, other: Trail) -> Bool {
  one.pose.holds.chest_y() > other.pose.holds.chest_y()
}

// Searches from the highest pose found so far. The next word has to pass `may_open`.
// Dead ends aren't sifted out, which would take most of the time, since they lead nowhere anyway.
fn find_way_up(
  climb: Climb,
  may_open: fn(Str) -> Bool,
  budget: Int = search_budget,
) -> List<Text>? {
  var trails = Heap<Trail>(), seen = Set<Pose>()
  trails.push(Trail { words: climb.words(), pose: climb.pose() }, is_higher)
  for tried in 0..budget {
    trail = try trails.pop(is_higher)
    for move in spell_out(climb.board, trail.pose) {
      if seen.has(move.pose) or (tried == 0 and not may_open(move.word)) { continue }
      if is_unsuggested(move.word) { continue }
      words = trail.words + [move.word]
      if climb.board.is_at_top(move.pose) { return words }
      seen.add(move.pose)
      trails.push(Trail { words, pose: move.pose }, is_higher)
    }
  }

  none
}

// The draft after one hint: the part of it that agrees with the word, and one letter more.
pub fn hinted_draft(draft: Str, word: Str) -> Text {
  claim result.bytes.is_prefix_of(word.bytes)
  claim if are_letters(word.bytes) {
    every count in 0..word.size {
      (result.size > count) == word.bytes[..count].is_prefix_of(draft.bytes)
    }
  }

  var agreed = 0
  while agreed < min(draft.size, word.size) and draft[agreed] == word[agreed] { agreed += 1 }
  word.first_bytes(agreed + 1)
}
