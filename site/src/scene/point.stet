import ../rules/pose { Spot }

// A place in the picture, in the wall's units. Unlike a spot's, its y grows downward.
pub data Point { x: F64 = 0.0, y: F64 = 0.0 }
pub Point is vector

pub fn point(x: F64, y: F64) -> Point { Point { x, y } }

pub fn center_of(spot: Spot) -> Point { point(F64(spot.x()), -F64(spot.y())) }

pub fn Point.length(self) -> F64 { (@x * @x + @y * @y).sqrt() }

pub fn Point.toward(self, goal: Point, share: F64) -> Point { self + (goal - self) * share }

// The share of a gap to close in one frame, so that easing is the same at any frame rate.
pub fn easing(rate: F64, seconds: F64) -> F64 { 1.0 - (-rate * seconds).exp() }

// A number from 0 to 1 that looks random, but is the same in every frame.
pub fn scatter(seed: Int) -> F64 { ((F64(seed) * 12.9898).sin() * 43758.5453).floor_mod(1.0) }
