// The spools of thread that hang on a wall, one for each limb to fetch.
import ./landings { Landing }
import ./pose { Limb, Pose, Spot }

// A spool is known by the landing that takes it: its own limb, on its own peg.
pub type Spool = Landing

pub const spool_count = 4

// They're hung in this order, at one fifth of the wall's height, at two fifths, and so on.
const hanging_order = [Limb.left_foot, :left_hand, :right_foot, :right_hand]

// `route` has the verse's landings, in order. Returns none if it leaves some limb no peg.
pub fn hang_spools(route: [Landing], top_row: u8) -> List<Spool>? {
  claim if result is some(spools) {
    is_full_set(spools) and every spool in spools { route.has(spool) }
  }

  var spools = List<Spool>()
  for index, limb in hanging_order {
    places = route.filter(place => place.limb == limb and is_free(place.spot, spools))
    spools.push(try places.min_by(place => fifths_off(place.spot, index + 1, top_row)))
  }

  spools
}

// Each limb has a spool, on a peg of its own that the puppet doesn't start on.
pub spec fn is_full_set(spools: [Spool]) -> Bool {
  spools.size == spool_count
    and (every limb: Limb {
      any spool in spools { spool.limb == limb }
    })
    and (every one in spools {
      every other in spools { one == other or one.spot != other.spot }
    })
    and every spool in spools {
      every limb: Limb { Pose.start().holds.spot(limb) != spool.spot }
    }
}

fn is_free(spot: Spot, spools: [Spool]) -> Bool {
  Limb.all.all(limb => Pose.start().holds.spot(limb) != spot)
    and spools.all(spool => spool.spot != spot)
}

// How far a peg is from some fifths of the top row's number. It's in fifths of a row, so it's
// exact.
fn fifths_off(spot: Spot, fifths: Int, top_row: u8) -> Int {
  (5 * Int(spot.row) - fifths * Int(top_row)).abs()
}
