// Help for a player who's stuck.
import ./board { passes_through }
import ./climb { Climb }
import ./dictionary { Letter, are_letters, is_unsuggested, longest_word }
import ./landings { landings_of, landings_so_far }
import ./pose { Pose, Spot }
import ./search { Move, playable_moves, spell_out }
import ./spools { Spool, would_take }
import ./wall { Wall, is_solution, reaches_top }

// A search for a way up gives up after trying this many poses, so that the page can't hang. Most
// need fewer than ten, and the hardest that's known needs about a thousand.
const search_budget = 2000

// Whether these letters are a move that may be suggested, or can still become one.
pub fn is_promising(moves: [Move], letters: Str) -> Bool {
  claim result == any move in moves {
    letters.bytes.is_prefix_of(move.word.bytes) and not is_unsuggested(move.word)
  }

  moves.any(move => move.word.starts_with(letters) and not is_unsuggested(move.word))
}

// A letter that can be typed next, and the peg that it would take.
pub data Choice { letter: Letter, spot: Spot, is_lit: Bool }

pub fn choices_for(climb: Climb, moves: [Move]) -> List<Choice> {
  claim every choice in result {
    climb.board.choose(climb.ghost, choice.letter) == choice.spot
  }

  // Every letter that could be typed is offered, and no other.
  spec has_room = not climb.is_finished() and climb.draft.size < longest_word
  claim every letter: Letter {
    (any choice in result { choice.letter == letter })
      == (has_room and climb.board.step(climb.ghost, letter) is not none)
  }

  // A peg is lit exactly when one of the moves that isn't unsuggested goes on with its letter.
  claim every choice in result {
    choice.is_lit == any move in moves {
      (climb.draft.bytes + [choice.letter]).is_prefix_of(move.word.bytes)
        and not is_unsuggested(move.word)
    }
  }

  if climb.is_finished() or climb.draft.size >= longest_word { return [] }
  climb.board.targets(climb.ghost).map((letter, spot) => {
    Choice { letter, spot, is_lit: is_promising(moves, "{climb.draft}{Char(letter)}") }
  })
}

pub spec fn has_lit_letter(climb: Climb) -> Bool {
  any choice in choices_for(climb, playable_moves(climb.board, climb.pose())) { choice.is_lit }
}

// Following the lights never leaves a player with only unsuggested words to finish. Either they've
// spelled some other word that can be climbed, or another letter is lit.
pub proof fn lights_lead_to_a_suggested_word(climb: Climb) {
  spec moves = playable_moves(climb.board, climb.pose())

  require not climb.is_finished() and is_promising(moves, climb.draft)

  claim (climb.refusal() is none and not is_unsuggested(climb.draft)) or has_lit_letter(climb)

  prove every move in moves {
    is_ahead = climb.draft.bytes.is_prefix_of(move.word.bytes) and move.word != climb.draft
    if is_ahead and not is_unsuggested(move.word) { has_lit_letter(climb) }
  } by {
    next_letter_is_lit(climb, move)
  }
}

proof fn next_letter_is_lit(climb: Climb, move: Move) {
  require playable_moves(climb.board, climb.pose()).has(move) and not is_unsuggested(move.word)
  require climb.draft.bytes.is_prefix_of(move.word.bytes) and move.word != climb.draft
  require not climb.is_finished()
  claim has_lit_letter(climb)

  letter = move.word.bytes[climb.draft.size]
  passes_through(climb.board, climb.pose(), move.word.bytes)
  prove move.word.bytes[..climb.draft.size + 1] == climb.draft.bytes + [letter]
  prove climb.board.step(climb.ghost, letter) is not none
}

// Whether a word may be suggested, and is the draft or begins with it.
fn goes_on_from_draft(climb: Climb, word: Str) -> Bool {
  word.starts_with(climb.draft) and not is_unsuggested(word)
}

// `moves` are the words that can be played from the puppet's pose, were the climb to go on.
pub fn glowing_spools(climb: Climb, moves: [Move], spools: [Spool]) -> List<Spool> {
  claim every spool: Spool {
    result.has(spool)
      == (spools.has(spool) and not climb.is_finished() and any move in moves {
        climb.draft.bytes.is_prefix_of(move.word.bytes)
          and not is_unsuggested(move.word)
          and would_take(climb, move.word, spool)
      })
  }

  if climb.is_finished() { return [] }
  made = landings_so_far(climb)
  ahead = moves
    .filter(move => goes_on_from_draft(climb, move.word))
    .flat_map(move => landings_of(climb.board, climb.pose(), move.word.bytes))
  spools.filter(spool => not made.has(spool) and ahead.has(spool))
}

// Whether a plan begins with the words that have been climbed, and goes on from there to the top.
pub fn completes(plan: [Text], climb: Climb) -> Bool {
  spec goes_on = climb.words().is_prefix_of(plan) and plan.size > climb.moves.size
  claim result == (goes_on and is_solution(climb.board, plan))
  claim if result { reaches_top(climb.board, plan) }

  done = climb.moves.size
  plan.size > done and plan[..done] == climb.words() and is_solution(climb.board, plan)
}

fn may_suggest(plan: [Text], climb: Climb) -> Bool {
  completes(plan, climb) and not plan[climb.moves.size..].any(word => is_unsuggested(word))
}

// A whole climb for hints to follow. It goes on from the draft if it can. It's the `known` plan
// wherever that will do, so a run of hints can't lead in a circle.
pub fn plan_for(climb: Climb, known: [Text]) -> List<Text>? {
  claim if result is some(plan) { completes(plan, climb) }
  claim if may_suggest(known, climb) { result is not none }

  // A hint never spells an unsuggested word, whatever the player has typed or climbed.
  claim if result is some(plan) {
    every at in climb.moves.size..plan.size { not is_unsuggested(plan[at]) }
  }

  is_on_plan = may_suggest(known, climb)
  if is_on_plan and known[climb.moves.size].starts_with(climb.draft) { return known }
  onward = find_way_up(climb, word => word.starts_with(climb.draft))
  if onward is some(plan) and may_suggest(plan, climb) { return plan }
  if is_on_plan { return known }
  if climb.draft.is_empty() { return none }
  fresh = try find_way_up(climb, _ => true)
  if may_suggest(fresh, climb) { fresh } else { none }
}

// The plan for a press of Hint: the verse, or else a way to a spool, or else any way up.
// `last` is the plan that the press before it followed.
pub fn plan_hint(wall: Wall, climb: Climb, moves: [Move], last: [Text]) -> List<Text>? {
  claim if result is some(plan) { completes(plan, climb) }
  claim if result is some(plan) {
    every at in climb.moves.size..plan.size { not is_unsuggested(plan[at]) }
  }

  // It's the verse while the words and the draft follow that.
  spec next = climb.moves.size
  spec is_on_verse = completes(wall.verse, climb)
  claim if is_on_verse and wall.verse[next].starts_with(climb.draft) { result == wall.verse }

  // Spools never cost a hint, and change it only to a word that goes on from the draft and takes
  // one.
  spec usual = plan_for(climb, if is_on_verse { wall.verse } else { last })
  claim result == usual
    or (result is some(plan)
      and plan[next].starts_with(climb.draft)
      and any spool in wall.spools { would_take(climb, plan[next], spool) })

  if not completes(wall.verse, climb) {
    return plan_for_spool(climb, moves, wall.spools, last) else plan_for(climb, last)
  }

  if wall.verse[climb.moves.size].starts_with(climb.draft) { return wall.verse }
  plan_for_spool(climb, moves, wall.spools, last) else plan_for(climb, wall.verse)
}

// A whole climb whose next word takes a glowing spool. It's the `known` one if that will do.
fn plan_for_spool(climb: Climb, moves: [Move], spools: [Spool], known: [Text]) -> List<Text>? {
  claim if result is some(plan) {
    may_suggest(plan, climb)
      and plan[climb.moves.size].starts_with(climb.draft)
      and any spool in spools { would_take(climb, plan[climb.moves.size], spool) }
  }

  glowing = glowing_spools(climb, moves, spools)
  if glowing.is_empty() { return none }
  if may_suggest(known, climb) and fetches(climb, known[climb.moves.size], glowing) { return known }
  plan = try find_way_up(climb, word => fetches(climb, word, glowing))
  if may_suggest(plan, climb) and fetches(climb, plan[climb.moves.size], glowing) {
    plan
  } else {
    none
  }
}

fn fetches(climb: Climb, word: Str, spools: [Spool]) -> Bool {
  goes_on_from_draft(climb, word)
    and landings_of(climb.board, climb.pose(), word.bytes).any(landing => spools.has(landing))
}

// Undoing words always brings hints back, since there's a plan anywhere along the verse.
pub proof fn hints_never_fail_on_the_verse(wall: Wall, climb: Climb, moves: [Move], last: [Text]) {
  require identical(climb.board, wall.board)
  require climb.words().is_prefix_of(wall.verse) and climb.moves.size < wall.verse.size
  claim plan_for(climb, wall.verse) is not none
  claim plan_hint(wall, climb, moves, last) is not none
}

type Trail { words: List<Text>, pose: Pose }

fn is_higher(one: Trail, other: Trail) -> Bool {
  one.pose.holds.chest_y() > other.pose.holds.chest_y()
}

// Searches from the highest pose found so far. The next word has to pass `may_open`.
// Dead ends aren't sifted out, which would take most of the time, since they lead nowhere anyway.
fn find_way_up(
  climb: Climb,
  may_open: fn(Str) -> Bool,
  budget: Int = search_budget,
) -> List<Text>? {
  var trails = Heap<Trail>(), seen = Set<Pose>()
  trails.push(Trail { words: climb.words(), pose: climb.pose() }, is_higher)
  for tried in 0..budget {
    trail = try trails.pop(is_higher)
    for move in spell_out(climb.board, trail.pose) {
      if seen.has(move.pose) or (tried == 0 and not may_open(move.word)) { continue }
      if is_unsuggested(move.word) { continue }
      words = trail.words + [move.word]
      if climb.board.is_at_top(move.pose) { return words }
      seen.add(move.pose)
      trails.push(Trail { words, pose: move.pose }, is_higher)
    }
  }

  none
}

// The draft after one hint: the part of it that agrees with the word, and one letter more.
pub fn hinted_draft(draft: Str, word: Str) -> Text {
  claim result.bytes.is_prefix_of(word.bytes)
  claim if are_letters(word.bytes) {
    every count in 0..word.size {
      (result.size > count) == word.bytes[..count].is_prefix_of(draft.bytes)
    }
  }

  var agreed = 0
  while agreed < min(draft.size, word.size) and draft[agreed] == word[agreed] { agreed += 1 }
  word.first_bytes(agreed + 1)
}
