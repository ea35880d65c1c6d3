// The game's own walls, and climbs on them, for tests.
import ./climb { Climb }
import ./levels
import ./wall { Wall }

// `id` is a night's, such as "night-2", or a date.
pub fn wall_of(id: Str) -> Wall { (levels.find(id) else panic("there's no level {id}")).wall() }

// `words` has spaces between them, and the rules have to accept them all.
pub fn climb_on(id: Str, words: Str) -> Climb {
  climb = Climb.replay(wall_of(id).board, words.words().list().map(word => Text(word)))
  expect climb.words().join(" ") == words
  climb
}
