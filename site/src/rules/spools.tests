import random
import time { Date }
import ./levels { daily, nights }
import ./search { playable_moves }
import ./sketches { at }
import ./wall { Wall }

fn places_on(wall: Wall) -> List<Text> {
  wall.spools.map(spool => {
    letter = wall.board.pegs.get(spool.spot) else panic("a spool hangs on no peg")
    "{spool.limb.label} {Char(letter)} {spool.spot.row}"
  })
}

test "the spools hang a fifth of the wall apart, on the first night and the sixth" {
  expect places_on(nights[0].wall())
    == ["left foot k 2", "left hand w 4", "right foot t 4", "right hand e 8"]

  // The S wins a tie with an L on its own row.
  expect places_on(nights[5].wall())
    == ["left foot l 8", "left hand n 14", "right foot s 20", "right hand a 27"]
}

fn landing(limb: Limb, column: u8, row: u8) -> Landing { Landing { limb, spot: at(column, row) } }

test "a spool avoids starting pegs and other spools, and an exact tie goes to the first landing" {
  // The heights to aim for are 3, 6, 9 and 12.
  route = [
    landing(:left_hand, 5, 5),
    landing(:left_foot, 3, 3),
    landing(:left_foot, 5, 5),
    landing(:left_hand, 6, 8),
    landing(:left_hand, 6, 4),
    landing(:right_foot, 2, 8),
    landing(:right_foot, 2, 10),
    landing(:right_hand, 1, 1),
  ]
  expect hang_spools(route, 15) == [route[2], route[3], route[5], route[7]]

  // Now the right foot's is 9.6.
  expect hang_spools(route, 16)?.get(2) == route[6]
  expect hang_spools(route[..7], 15) is none
}

// Follows the rule in README.md's Spools, with a letter at a time and fractions of a row.
fn plainly_hung(wall: Wall) -> List<Spool> {
  var used = [at(3, 3), at(9, 3), at(4, 0), at(8, 0)].map(spot => spot), hung = List<Spool>()
  for (limb, share) in [
    (Limb.left_foot, 0.2),
    (:left_hand, 0.4),
    (:right_foot, 0.6),
    (:right_hand, 0.8),
  ] {
    var pose = Pose.start(), best = at(0, 0), least = 1000.0
    for turn, letter in wall.verse.join("").bytes {
      pose = wall.board.step(pose, letter) else panic("the verse is out of reach")
      spot = pose.holds.spot(limb)
      gap = (F64(spot.row) - share * F64(wall.board.top_row)).abs()
      if turn % 4 == Int(limb) and not used.has(spot) and gap < least - 0.001 {
        best = spot
        least = gap
      }
    }

    used.push(best)
    hung.push(Spool { limb, spot: best })
  }

  hung
}

test "on every night and a year of days, the spools hang where a plain model puts them" {
  set_time_limit(2m)
  var walls = nights.map(night => night.wall())
  for date in Date { year: 2027, month: 1, day: 1 }.through(Date {
    year: 2027,
    month: 12,
    day: 31,
  }) {
    walls.push(daily(date).wall())
  }

  for wall in walls { expect wall.spools == plainly_hung(wall) }
}

// The spools that some letters take from the floor. Each limb has every fourth letter.
pub fn plainly_taken(wall: Wall, letters: Str) -> List<Spool> {
  var pose = Pose.start(), met = List<Spool>()
  for turn, letter in letters.bytes {
    pose = wall.board.step(pose, letter) else panic("{letters} is out of reach")
    met.push(Spool { limb: Limb.all[turn % 4], spot: pose.holds.spot(Limb.all[turn % 4]) })
  }

  wall.spools.filter(spool => met.has(spool))
}

test "the verse brings all four home on every night" {
  wall = nights[each(0..nights.size)].wall()
  expect taken_spools(Climb.replay(wall.board, wall.verse), wall.spools) == wall.spools
}

test "along a wandering climb, the spools taken and previewed agree with a plain model" {
  set_time_limit(2m)
  wall = nights[each(0, 1, 4)].wall()
  var climb = Climb(wall.board), rng = random.new(each(1, 2))
  for _ in 0..8 {
    climbed = climb.words().join("")
    taken = plainly_taken(wall, climbed)
    moves = playable_moves(wall.board, climb.pose())
    var fetching = List<Text>()
    for move in moves {
      climb.respell(move.word)
      more = plainly_taken(wall, climbed + move.word).filter(spool => not taken.has(spool))
      expect taken_spools(climb, wall.spools) == taken
      expect previewed_spools(climb, wall.spools) == more
      if not more.is_empty() { fetching.push(move.word) }
    }

    words = if fetching.is_empty() { moves.map(move => move.word) } else { fetching }
    climb.respell(words[rng.below(words.size)])
    climb.play()
    if climb.is_finished() or rng.below(4) == 0 { climb.undo_word() }
  }
}
