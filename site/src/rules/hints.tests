import ./board { Board }
import ./levels { nights }
import ./samples { climb_on }
import ./search { playable_moves }
import ./spools { previewed_spools }

test "a hint adds one letter, and drops any that disagree" {
  expect hinted_draft("", "wake") == "w"
  expect hinted_draft("wa", "wake") == "wak"
  expect hinted_draft("wok", "wake") == "wa"
  expect hinted_draft(each("wake", "waken"), "wake") == "wake"
}

test "the plan is the verse for as long as the climb keeps to it" {
  wall = nights[1].wall()
  var climb = Climb.replay(wall.board, ["your"])
  climb.respell("st")
  expect plan_ignoring_spools(climb, wall.verse) == wall.verse
}

test "a plan goes on from the player's own letters, on every night" {
  wall = nights[each(0..nights.size)].wall()
  var climb = Climb(wall.board)
  moves = playable_moves(wall.board, climb.pose()).filter(move => move.word[0] != wall.verse[0][0])
  climb.respell(moves[0].word.first_bytes(2))
  expect plan_ignoring_spools(climb, wall.verse) is some(plan) and plan[0].starts_with(climb.draft)
}

test "there's no plan if the top is out of reach, or has been reached" {
  wall = nights[0].wall()
  expect plan_ignoring_spools(Climb(Board { ..wall.board, top_row: 30 }), wall.verse) is none
  expect plan_ignoring_spools(Climb.replay(wall.board, wall.verse), wall.verse) is none
}

fn hint_on(wall: Wall, climb: Climb, last: [Text]) -> List<Text> {
  plan_for_hint(wall, climb, playable_moves(wall.board, climb.pose()), last)
    else panic("no way up after {climb.words().join(" ")}")
}

test "after a few aimless words, hints lead all the way to the top of every night" {
  set_time_limit(2m)
  wall = nights[each(0..nights.size)].wall()
  stride = each(7, 31, 101)
  var climb = Climb(wall.board), plan = wall.verse
  for turn in 1..=3 {
    moves = playable_moves(wall.board, climb.pose())
    climb.respell(moves[turn * stride % moves.size].word)
    climb.play()
  }

  while not climb.is_finished() {
    plan = hint_on(wall, climb, plan)
    draft = hinted_draft(climb.draft, plan[climb.moves.size])
    if draft == climb.draft { climb.play() } else { climb.respell(draft) }
  }

  expect climb.moves.size <= 3 + 2 * wall.par()
}

// These came from searching from every pose that a word can end in.
test "even from a night's hardest pose, the search is short" {
  (id, words) = each(
    ("night-1", "air pom sloe"),
    ("night-2", "bait deb tee"),
    ("night-3", "broke steely gets"),
    ("night-4", "ditched dishrags"),
    ("night-5", "arc combed nob"),
    ("night-6", "crepe hob hall shy"),
    ("night-7", "ear his ripe"),
  )
  expect find_way_up(climb_on(id, words), _ => true, budget: 25) is not none
}

// On these days, most words lead up a blind alley, all of which the search tries before it turns
// back.
test "there's a hint on a wall whose only way up is narrow" {
  set_time_limit(2m)
  (id, words) = each(
    ("2027-05-15", "eaten"),
    ("2027-05-15", "aerate cuddly own"),
    ("2033-09-23", "imago pastel"),
    ("2035-05-16", "bled wanly tan get"),
  )
  expect plan_ignoring_spools(climb_on(id, words), []) is not none
}

test "there's no hint in a trap, where words can be spelled but none leads on" {
  var climb = climb_on("2029-12-23", "cow")
  expect plan_ignoring_spools(climb, []) is none
  climb.undo_word()
  expect plan_ignoring_spools(climb, []) is not none
}

test "a hint doesn't spell a slur, even where that climbs furthest" {
  expect plan_ignoring_spools(climb_on("2027-03-16", "seem"), []) is some(plan)
    and plan[1] != "midgets"
}

test "a climb that has an unsuggested word still gets hints, which don't repeat it after an undo" {
  var climb = climb_on("2027-03-16", "seem midgets")
  known = plan_ignoring_spools(climb, []) else panic("there's no plan")
  climb.undo_word()
  expect plan_ignoring_spools(climb, known) is some(plan) and plan[1] != "midgets"
}

test "a hint keeps to the verse while the draft does, though another word would take a spool" {
  wall = nights[1].wall()
  var climb = Climb(wall.board), passed_over = 0
  for word in wall.verse {
    glowing = glowing_spools(climb, playable_moves(wall.board, climb.pose()), wall.spools)
    expect hint_on(wall, climb, []) == wall.verse
    climb.respell(word)
    if not glowing.is_empty() and previewed_spools(climb, wall.spools).is_empty() {
      passed_over += 1
    }

    climb.play()
  }

  expect passed_over > 0
}

test "off the verse, a hint heads for a spool from every draft where one glows" {
  set_time_limit(2m)
  (night, words) = each((1, ""), (1, "ace"), (2, "hoe"), (5, "earn"))
  wall = nights[night - 1].wall()
  var climb = climb_on("night-{night}", words), tried = 0
  moves = playable_moves(wall.board, climb.pose())
  usual = plan_ignoring_spools(climb, []) else panic("there's no plan")
  for draft in Set.of(
    moves.flat_map(move => [0, 1, 3].map(size => Text(move.word.first_bytes(size))))
  ) {
    climb.respell(draft)
    if words.is_empty() and wall.verse[0].starts_with(draft) { continue }
    plan = plan_for_hint(wall, climb, moves, usual)
    if glowing_spools(climb, moves, wall.spools).is_empty() {
      expect plan == plan_ignoring_spools(climb, if words.is_empty() { wall.verse } else { usual })
    } else {
      climb.respell((plan else panic("there's no plan"))[climb.moves.size])
      expect climb.draft.starts_with(draft) and not previewed_spools(climb, wall.spools).is_empty()
      tried += 1
    }
  }

  expect tried > 0
}

test "a spool that only a trap would take isn't hinted, though it glows" {
  var climb = climb_on("2029-12-23", "")
  moves = playable_moves(climb.board, climb.pose()).filter(move => move.word == "cow")
  spools = landings_of(climb.board, climb.pose(), "cow".bytes)[2..]
  climb.respell("cow")
  expect glowing_spools(climb, moves, spools) == spools
  expect plan_taking_spool(climb, moves, spools, []) is none
}
