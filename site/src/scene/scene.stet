// Everything in the picture that moves. It trails a little behind the climb, and never changes it.
import ../rules/climb { Climb }
import ./figure { Figure, upright_head }
import ./performer { Performer, figures_of }
import ./point { Point, easing }

const look_ahead = 70.0

pub data Scene {
  performer: Performer,
  ghost: Figure,
  ghost_opacity: F64 = 0.0,
  focus_y: F64,
  // The camera leaves the puppet alone while the player is looking along the wall.
  is_scouting: Bool = false,
  head: Point = upright_head,
  // How far the maker has woken, from 0 to 1.
  waking: F64 = 0.0,
  seconds: F64 = 0.0,
}

pub fn Scene.new(climb: Climb) -> Scene {
  performer = Performer.at_end_of(figures_of(climb))
  Scene { performer, ghost: performer.figure(), focus_y: performer.figure().chest().y }
}

pub fn Scene.advance(edit self, climb: Climb, figures: [Figure], seconds: F64) {
  @seconds += seconds
  @performer.advance(figures, seconds)
  puppet = @performer.figure()
  @head = @head.toward(puppet.head_offset(climb.board), easing(7.0, seconds))
  @ghost = @ghost.toward(Figure.of(climb.ghost), easing(14.0, seconds))
  @ghost_opacity = fade(@ghost_opacity, not climb.draft.is_empty(), easing(8.0, seconds))
  is_home = climb.is_finished() and @performer.has_caught_up(figures)
  @waking = fade(@waking, is_home, easing(3.0, seconds))
  if not @is_scouting {
    subject = if climb.draft.is_empty() { puppet.chest() } else { @ghost.chest() }
    @focus_y += (subject.y - look_ahead - @focus_y) * easing(3.5, seconds)
  }
}

// Moves a level toward 1 or toward 0.
fn fade(level: F64, is_on: Bool, share: F64) -> F64 {
  level + ((if is_on { 1.0 } else { 0.0 }) - level) * share
}
