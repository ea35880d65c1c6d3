// Everything in the picture that moves. It trails a little behind the climb, and never changes it.
import ../rules/climb { Climb }
import ./figure { Figure, upright_head }
import ./performer { Performer, figures_of }
import ./point { Point, easing }

pub data Scene {
  performer: Performer,
  focus_y: F64,
  head: Point = upright_head,
  seconds: F64 = 0.0,
}

pub fn Scene.new(climb: Climb) -> Scene {
  performer = Performer.at_end_of(figures_of(climb))
  Scene { performer, focus_y: performer.figure().chest().y }
}

pub fn Scene.advance(edit self, climb: Climb, figures: [Figure], seconds: F64) {
  @seconds += seconds
  @performer.advance(figures, seconds)
  puppet = @performer.figure()
  @head = @head.toward(puppet.head_offset(climb.board), easing(7.0, seconds))
  @focus_y += (puppet.chest().y - 110.0 - @focus_y) * easing(3.5, seconds)
}
