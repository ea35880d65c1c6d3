// The spools of thread that hang on a wall, one for each limb to fetch.
import ./climb { Climb }
import ./landings { Landing, has_landed, landings_of, landings_so_far, makes_landing }
import ./pose { Limb, Pose, Spot }
import ./search { Move }

// A spool is known by the landing that takes it: its own limb, on its own peg.
pub type Spool = Landing

pub const spool_count = 4

// They're hung in this order, at one fifth of the wall's height, at two fifths, and so on.
const hanging_order = [Limb.left_foot, :left_hand, :right_foot, :right_hand]

// `route` has the verse's landings, in order. Returns none if it leaves some limb no peg.
pub fn hang_spools(route: [Landing], top_row: u8) -> List<Spool>? {
  claim if result is some(spools) {
    is_full_set(spools) and every spool in spools { route.has(spool) }
  }

  var spools = List<Spool>()
  for index, limb in hanging_order {
    places = route.filter(place => place.limb == limb and is_free(place.spot, spools))
    spools.push(try places.min_by(place => fifths_off(place.spot, index + 1, top_row)))
  }

  spools
}

// Each limb has a spool, on a peg of its own that the puppet doesn't start on.
pub spec fn is_full_set(spools: [Spool]) -> Bool {
  spools.size == spool_count
    and (every limb: Limb {
      any spool in spools { spool.limb == limb }
    })
    and (every one in spools {
      every other in spools { one == other or one.spot != other.spot }
    })
    and every spool in spools {
      every limb: Limb { Pose.start().holds.spot(limb) != spool.spot }
    }
}

fn is_free(spot: Spot, spools: [Spool]) -> Bool {
  Limb.all.all(limb => Pose.start().holds.spot(limb) != spot)
    and spools.all(spool => spool.spot != spot)
}

// How far a peg is from some fifths of the top row's number. It's in fifths of a row, so it's
// exact.
fn fifths_off(spot: Spot, fifths: Int, top_row: u8) -> Int {
  (5 * Int(spot.row) - fifths * Int(top_row)).abs()
}

// They're worked out from the words each time, so no undo, reload or other tab can leave them
// stale.
pub fn taken_spools(climb: Climb, spools: [Spool]) -> List<Spool> {
  claim result == spools.filter(spool => has_landed(climb, spool))

  landings = landings_so_far(climb)
  spools.filter(spool => landings.has(spool))
}

pub spec fn would_take(climb: Climb, letters: Str, spool: Spool) -> Bool {
  not has_landed(climb, spool) and makes_landing(climb.board, climb.pose(), letters.bytes, spool)
}

// Those that the ghost has picked up, which count only once the draft is climbed.
pub fn previewed_spools(climb: Climb, spools: [Spool]) -> List<Spool> {
  claim result == spools.filter(spool => would_take(climb, climb.draft, spool))

  (made, ahead) =
    (landings_so_far(climb), landings_of(climb.board, climb.pose(), climb.draft.bytes))
  spools.filter(spool => not made.has(spool) and ahead.has(spool))
}

// Climbing a word takes just what its ghost previewed, and so undoing it puts back just those.
pub proof fn a_word_takes_what_it_previewed(before: Climb, after: Climb, spools: [Spool]) {
  require identical(before.board, after.board)
  require after.moves == before.moves + [Move { word: before.draft, pose: before.ghost }]
  claim every spool in spools {
    taken_spools(after, spools).has(spool)
      == (taken_spools(before, spools).has(spool) or previewed_spools(before, spools).has(spool))
  }
}

pub fn wakes_maker(climb: Climb, taken: [Spool]) -> Bool {
  climb.is_finished() and taken.size == spool_count
}
