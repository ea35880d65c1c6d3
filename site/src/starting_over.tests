// What Start over does to the other tabs on a wall.
import test_tabs
import ./playing { choose_wall, climb, draft, hints, open_game, remark, score, spell }

with test_tabs

test "Start over clears the word that Hint spelled in another tab, and its answer" {
  set_time_limit(2m)
  (first, second) = (open_game(), open_game())
  for _ in 0..5 { first.click("Hint") }
  expect draft(first) == "WAKE" and hints(first) == "4"
  expect remark(first) == "WAKE leads to the top. Press Climb."
  second.click("Start over")
  for tab in [first, second] {
    expect draft(tab) == "" and hints(tab) == "0"
    expect remark(tab) == "Spell a word from the lit pegs to climb. Try WAKE."
  }

  first.press("enter")
  expect score(first) == "6 0 4"
  second.click("Redo")
  for tab in [first, second] { expect draft(tab) == "" and hints(tab) == "4" }
}

test "a draft outlasts another tab's Hint, and its Start over on another wall" {
  set_time_limit(2m)
  (first, second) = (open_game(), open_game())
  spell(first, "wa")
  second.click("Hint")
  expect draft(first) == "WA" and hints(first) == "1"
  choose_wall(second, "The Paint Shelf")
  climb(second, "your")
  second.click("Start over")
  expect score(second) == "16 0 8" and draft(first) == "WA" and hints(first) == "1"
}
