// Everything in the picture that moves. It trails a little behind the climb, and never changes it.
import ../rules/climb { Climb }
import ../rules/pose { Limb }
import ../rules/spools { Spool, wakes_maker }
import ./camera { bench_y }
import ./cord { Cord }
import ./figure { Figure, upright_head }
import ./performer { Performer, figures_of }
import ./point { Point, center_of, easing }

// The camera looks this far above the chest.
const look_ahead = 70.0

// After this many seconds, nothing is still easing.
const long_enough = 100.0

pub data Scene {
  performer: Performer,
  cords: List<Cord>,
  // A spool that's been taken stays on the wall until the drawn limb gets to it.
  worn: List<Spool>,
  head: Point = upright_head,
  ghost: Figure,
  ghost_head: Point = upright_head,
  ghost_opacity: F64 = 0.0,
  focus_y: F64,
  // The camera leaves the puppet alone while the player is looking along the wall.
  is_scouting: Bool = false,
  // How far the puppet has settled on the bench, and how far the maker has woken, from 0 to 1.
  arrival: F64 = 0.0,
  waking: F64 = 0.0,
  seconds: F64 = 0.0,
  seconds_home: F64 = 0.0,
}

// A fresh wall is first seen from its top, so that the player knows how far there is to go.
pub fn Scene.new(climb: Climb, taken: [Spool]) -> Scene {
  performer = Performer.at_end_of(figures_of(climb))
  puppet = performer.figure()
  cords = List.filled_by(4, i => Cord(knots_of(puppet)[i], [11, 8, 7, 9][i]))
  focus_y = if climb.moves.is_empty() { bench_y(climb.board) } else { puppet.chest().y }
  arrival = if climb.is_finished() { 1.0 } else { 0.0 }
  waking = if wakes_maker(climb, taken) { 1.0 } else { 0.0 }
  Scene { performer, cords, worn: taken, ghost: puppet, focus_y, arrival, waking }
}

pub fn Scene.has_arrived(self) -> Bool { @arrival > 0.5 }

// The strings were tied to the hands and the knees.
fn knots_of(puppet: Figure) -> List<Point> {
  Limb.all.map(limb => if limb.is_hand() { puppet.end(limb) } else { puppet.hinge(limb) })
}

// Returns true at the moment that a step lands.
pub fn Scene.advance(
  edit self,
  climb: Climb,
  taken: [Spool],
  figures: [Figure],
  seconds: F64,
) -> Bool {
  has_landed = @performer.advance(figures, seconds)
  (puppet, has_caught_up) = (@performer.figure(), @performer.has_caught_up(figures))
  is_home = climb.is_finished() and has_caught_up
  @worn = taken.filter(spool => {
    has_caught_up
      or @worn.has(spool)
      or (puppet.end(spool.limb) - center_of(spool.spot)).length() < 1.0
  })

  @seconds += seconds
  @seconds_home = if is_home { @seconds_home + seconds } else { 0.0 }
  @ease(climb, taken, is_home, seconds)
  for i, knot in knots_of(puppet) {
    @cords[i].swing(knot, 170.0 * (1.3 * @seconds + F64(i)).sin(), seconds)
  }

  has_landed
}

// Puts everything straight where it belongs, for someone who has asked for less motion.
pub fn Scene.settle(edit self, climb: Climb, taken: [Spool]) {
  self = Scene { ..Scene(climb, taken), focus_y: @focus_y, is_scouting: @is_scouting }
  @ease(climb, taken, climb.is_finished(), long_enough)
}

fn Scene.ease(edit self, climb: Climb, taken: [Spool], is_home: Bool, seconds: F64) {
  puppet = @performer.figure()
  @head = @head.toward(puppet.head_offset(climb.board), easing(7.0, seconds))
  @ghost = @ghost.toward(Figure.of(climb.ghost), easing(14.0, seconds))
  @ghost_head = @ghost_head.toward(@ghost.head_offset(climb.board), easing(7.0, seconds))
  @ghost_opacity = fade(@ghost_opacity, not climb.draft.is_empty(), easing(8.0, seconds))
  @arrival = fade(@arrival, is_home, easing(3.0, seconds))
  @waking = fade(@waking, is_home and wakes_maker(climb, taken), easing(3.0, seconds))
  if not @is_scouting { @follow(climb, seconds) }
}

// The camera lingers over its first view, unless the player has begun.
fn Scene.follow(edit self, climb: Climb, seconds: F64) {
  subject = if climb.draft.is_empty() { @performer.figure().chest() } else { @ghost.chest() }
  haste = if climb.has_begun() { 1.0 } else { min(1.0, (@seconds + seconds) / 2.5).powi(2) }
  @focus_y += (subject.y - look_ahead - @focus_y) * easing(3.5 * haste, seconds)
}

// Moves a level toward 1 or toward 0.
fn fade(level: F64, is_on: Bool, share: F64) -> F64 {
  level + ((if is_on { 1.0 } else { 0.0 }) - level) * share
}
