import ./wall { is_solution }

fn recipe(seed: Int) -> Recipe {
  Recipe {
    verse: "little puppet keeps seeking sleepy keeper",
    seed,
    missing_percent: 30,
    props: [:clock, :window, :shelf],
  }
}

fn made(seed: Int) -> Wall {
  letter_wall(recipe(seed)) else panic("no wall for seed {seed}")
}

test "any seed gives a wall, even for a verse that's full of repeated letters" (seed: Int) {
  wall = made(seed)
  expect wall.verse.join(" ") == recipe(seed).verse
  for spot, _ in wall.board.pegs {
    expect spot.row <= wall.board.top_row and spot.column <= last_column
    expect not wall.props.any(prop => prop.covers(spot))
  }

  expect Limb.all.all(limb => wall.board.pegs.has(Pose.start().holds.spot(limb)))
}

test "a wall depends only on its recipe" { expect made(7) == made(7) and made(7) != made(8) }

test "a solution has to reach the top, with no word left over" {
  wall = made(1)
  expect is_solution(wall.board, wall.verse)
  expect not is_solution(wall.board, wall.verse[..5])
  expect not is_solution(wall.board, wall.verse + ["again"])
}

test "there's no wall for a verse that isn't made of built-in words" {
  expect letter_wall(Recipe { ..recipe(1), verse: "little pupet" }) is none
}
