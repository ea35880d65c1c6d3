// Makes a wall by climbing it first. The puppet goes up blank pegs, each of which gets the next
// letter of a verse. The other pegs are then filled with letters that can't lead it astray.
import random { Rng }
import ./board { Board, prefers }
import ./dictionary { Letter }
import ./pose { Limb, Pose, Spot }
import ./props { Kind, Prop }
import ./wall { Wall }

pub const last_column = 12
const most_tries = 50

// Letters are dealt from shuffled copies of this, which spreads the vowels evenly up the wall.
const letter_bag = "aaaaeeeeeiiiooouusssttttrrrnnnllddppccmmghbfwyk"

// `missing_percent` is the share of the spare pegs that have fallen out.
pub data Recipe { verse: Text, seed: Int, missing_percent: Int, props: List<Kind> }

// The pegs that the verse uses, and the letters that other pegs mustn't bear, because a limb
// would go there instead.
type Route { pose: Pose, pegs: Map<Spot, Letter> = Map(), banned: Set<(Spot, Letter)> = Set() }

// The same recipe always gives the same wall. Returns none if no try gave one that could be
// climbed.
pub fn letter_wall(recipe: Recipe) -> Wall? {
  var rng = random.new(recipe.seed)
  for _ in 0..most_tries {
    if try_lettering(recipe, edit rng) is some(wall) { return wall }
  }

  none
}

fn try_lettering(recipe: Recipe, edit rng: Rng) -> Wall? {
  var route = Route { pose: Pose.start() }
  var bag = List<Letter>()
  for limb in Limb.all {
    route.pegs[route.pose.holds.spot(limb)] = deal(edit bag, edit rng)
  }

  for letter in letters_of(recipe.verse) {
    route.advance(letter, try route.pick_peg(letter, edit rng))
  }

  top_row = route.pose.hand_row()
  hung = hang_props(recipe.props, route, edit rng)
  var pegs = route.pegs
  for spot in spots_up_to(top_row) {
    if pegs.has(spot) or hung.any(prop => prop.covers(spot)) { continue }
    if spot.row < top_row and rng.below(100) < recipe.missing_percent { continue }
    if route.spare_letter(spot, edit bag, edit rng) is some(letter) { pegs[spot] = letter }
  }

  if pegs.any((spot, _) => spot.row > top_row) { return none }
  verse = recipe.verse.words().list().map(word => Text(word))
  Wall.checked(Board { pegs, top_row }, verse, hung)
}

// Every place that a peg could be, from the floor up.
pub fn spots_up_to(top_row: u8) -> List<Spot> {
  var spots = List<Spot>()
  for row in 0..=Int(top_row) {
    for column in row % 2..=last_column by 2 {
      spots.push(Spot { column: u8(column), row: u8(row) })
    }
  }

  spots
}

fn letters_of(text: Str) -> List<Letter> { text.bytes.filter_map(byte => Letter.of(byte)) }

fn deal(edit bag: List<Letter>, edit rng: Rng) -> Letter {
  if bag.is_empty() {
    bag = letters_of(letter_bag)
    rng.shuffle(edit bag)
  }

  bag.pop() else panic("the bag was just filled")
}

fn Route.spare_letter(self, spot: Spot, edit bag: List<Letter>, edit rng: Rng) -> Letter? {
  for _ in 0..letter_bag.size {
    letter = deal(edit bag, edit rng)
    if not @banned.has((spot, letter)) { return letter }
  }

  none
}

fn Route.spots_in_reach(self) -> List<Spot> {
  // No limb is long enough to get further than this above the hands.
  highest = u8.of(Int(@pose.hand_row()) + 5) else return []
  spots_up_to(highest).filter(spot => @pose.can_reach(spot))
}

// Picks a peg that this letter would really send the next limb to, if the peg bore it.
fn Route.pick_peg(self, letter: Letter, edit rng: Rng) -> Spot? {
  in_reach = @spots_in_reach()
  rivals = in_reach.filter(spot => @pegs.get(spot) == letter)
  var scored = List<(Spot, F64)>()
  for spot in in_reach {
    if (@pegs.get(spot) else letter) != letter or @banned.has((spot, letter)) { continue }
    if rivals.any(rival => prefers(@pose.next, rival, spot)) { continue }
    scored.push((spot, appeal(@pose, spot) + 1.6 * rng.float()))
  }

  scored.max_by(((_, score)) => score).map(((spot, _)) => spot)
}

// The route likes height. It weaves from side to side, with each limb on its own side of the body,
// and the feet below the hands.
fn appeal(pose: Pose, spot: Spot) -> F64 {
  weave = F64(last_column) / 2.0 + 3.0 * (F64(spot.row) / 3.5 - 1.0).sin()
  wanted_column = weave + (if pose.next.is_left() { -1.5 } else { 1.5 })
  is_cartwheel = not pose.next.is_hand() and spot.row >= pose.hand_row()
  penalty = 0.3 * (F64(spot.column) - wanted_column).abs() + (if is_cartwheel { 4.0 } else { 0.0 })
  F64(spot.row) - penalty
}

fn Route.advance(edit self, letter: Letter, spot: Spot) {
  require @pose.can_reach(spot)

  for other in @spots_in_reach() {
    if prefers(@pose.next, other, spot) { @banned.add((other, letter)) }
  }

  @pegs[spot] = letter
  @pose = @pose.moved(spot)
}

// Spaces the props up the wall, each as near the middle as the route lets it hang.
fn hang_props(kinds: [Kind], route: Route, edit rng: Rng) -> List<Prop> {
  top_row = route.pose.hand_row()
  var hung = List<Prop>()
  for index, kind in kinds {
    wanted_row = 3 + (Int(top_row) - 3) * (2 * index + 1) / (2 * kinds.size)
    var places = spots_up_to(top_row)
      .filter(spot => 1 <= spot.column < last_column and 3 <= spot.row < Int(top_row) - 1)
      .map(center => Prop { kind, center })
      .filter(prop => not hung.any(other => prop.crowds(other)))
      .filter(prop => not route.pegs.any((spot, _) => prop.covers(spot)))
    rng.shuffle(edit places)
    if places.min_by(prop => misplacement(prop.center, wanted_row)) is some(prop) {
      hung.push(prop)
    }
  }

  hung
}

fn misplacement(spot: Spot, wanted_row: Int) -> Int {
  3 * (Int(spot.row) - wanted_row).abs() + (Int(spot.column) - last_column / 2).abs()
}
