import ./dictionary { is_word }
import ./pose { Pose }
import ./search { playable_moves }

// Saved climbs are replayed on these walls, so a change here would cut them short.
test "the nights keep their heights, their pars and their props" {
  walls = nights.map(level => level.wall())
  expect walls.map(wall => wall.board.top_row) == [9, 19, 25, 27, 29, 33, 38]
  expect walls.map(wall => wall.par()) == [4, 8, 10, 11, 11, 13, 15]
  expect walls.map(wall => wall.props.size) == [2, 3, 4, 5, 6, 7, 8]
}

test "every night begins with plenty of words to choose from" {
  for level in nights {
    expect playable_moves(level.wall().board, Pose.start()).size >= 50
  }
}

test "the daily verses use only built-in words" {
  for word in each(adjectives, climbers, verbs, prepositions, scenery).words() {
    expect is_word(word)
  }
}

test "every day for ten years has a wall" {
  set_time_limit(2m)
  first = Date { year: 2027, month: 1, day: 1 }
  for date in first.through(Date { year: 2036, month: 12, day: 31 }) {
    expect letter_wall(daily(date).recipe) is some(wall) and wall.board.top_row >= 10
  }
}

test "a level is found by its id, and each night but the last has a next" {
  expect find("night-2") == nights[1]
  expect find("2027-01-08")?.heading == "Daily wall"
  expect find(each("", "night-8", "2027-02-30")) is none
  expect nights[0].next() == nights[1] and nights[6].next() is none
  expect find("2027-01-08")?.next() is none
}
