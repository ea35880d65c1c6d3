import codec
import sha256
import ./dictionary { is_unsuggested, is_word }
import ./pose { Pose }
import ./search { playable_moves }
import ./sketches { drawing_of }

// Saved climbs are replayed on the walls, so a change to one peg would cut them short. If a test
// of these drawings or of the digests below fails, mend the code and leave them as they are.
const pinned_walls: Str = embed "pinned_walls.txt"

fn portrait_of(level: Level, wall: Wall) -> Text {
  "{level.id}: {wall.verse.join(" ")}\n{drawing_of(wall.board)}"
}

test "the nights and one daily wall keep every peg" {
  levels = nights + [daily(Date { year: 2027, month: 1, day: 8 })]
  pinned = pinned_walls.trim().split_text("\n\n").list()
  expect pinned.size == levels.size
  for i, level in levels { expect portrait_of(level, level.wall()) == pinned[i] }
}

test "the nights keep their heights, their pars and their props" {
  walls = nights.map(level => level.wall())
  expect walls.map(wall => wall.board.top_row) == [9, 19, 25, 27, 29, 33, 38]
  expect walls.map(wall => wall.par()) == [4, 8, 10, 11, 11, 13, 15]
  expect walls.map(wall => wall.props.size) == [2, 3, 4, 5, 6, 7, 8]
}

test "every night begins with plenty of words to choose from" {
  for level in nights {
    expect playable_moves(level.wall().board, Pose.start()).size >= 50
  }
}

test "the daily verses use only built-in words" {
  for word in each(adjectives, climbers, verbs, prepositions, scenery).words() {
    expect is_word(word) and not is_unsuggested(word)
  }
}

// The start of the SHA-256 of each year's portraits, from 2027 on.
const yearly_digests: List<Text> = [
  "d0fc98b225884593", "bba5faaea57b765d", "334df58e7e501b7f", "4638e8b78e75ce37",
  "82b975f623c0595e", "16d03c357621fb41", "6559b45d2392fdf0", "9344833e8965a5d8",
  "13b9418a229f7c08", "d77affda801eb194",
]

fn digest_of_year(year: Int) -> Text {
  var portraits = ""
  for date in Date { year, month: 1, day: 1 }.through(Date { year, month: 12, day: 31 }) {
    wall = daily(date).wall()
    expect wall.board.top_row >= 10
    portraits.add("{portrait_of(daily(date), wall)}\n")
  }

  codec.hex(sha256.sha256(portraits)[..8])
}

test "every day for ten years has a wall, which keeps every peg" {
  set_time_limit(3m)
  expect List.filled_by(10, i => digest_of_year(2027 + i)) == yearly_digests
}

test "a level is found by its id, and each night but the last has a next" {
  expect find("night-2") == nights[1]
  expect find("2027-01-08")?.heading == "Daily wall"
  expect find(each("", "night-8", "2027-02-30")) is none
  expect nights[0].next() == nights[1] and nights[6].next() is none
  expect find("2027-01-08")?.next() is none
}
