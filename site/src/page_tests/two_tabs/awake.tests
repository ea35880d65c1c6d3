// Two tabs that hear each other's saves.
import test_tabs { css }
import ../helpers {
  Score, choose_wall, climb, climbed, draft, glowing, listed_walls, open_game, remark, return_to,
  score, spell,
}

with test_tabs

test "two tabs on different walls don't lose each other's progress" {
  set_time_limit(2m)
  (first, second) = (open_game(), open_game())
  choose_wall(second, "The Paint Shelf")
  climb(first, "wake little puppet")
  climb(second, "your")
  expect first.is_visible("Home in 3 words")
  expect listed_walls(first)[..2]
    == ["The Floor: ★★★ 3 words, 4 of 4 spools", "The Paint Shelf: Partway up"]
}

test "a word that's refused in an old tab doesn't erase the climb that another has saved" {
  set_time_limit(2m)
  (forgotten, current) = (open_game(), open_game())
  climb(current, "wake little")
  climb(forgotten, "wak")
  current.reload()
  expect score(current) == Score { rows: 1, words: 2, par: 4, spools: 4 }
}

test "a hint in an old tab doesn't erase the climb that another has saved" {
  set_time_limit(2m)
  (forgotten, current) = (open_game(), open_game())
  climb(current, "wake little")
  spell(current, "pu")
  forgotten.click("Hint")
  expect score(forgotten) == Score { rows: 1, words: 2, par: 4, hints: 1, spools: 4 }
    and draft(forgotten) == "P"
  expect draft(current) == "PU" and score(current).hints == 1
  current.reload()
  expect score(current) == Score { rows: 1, words: 2, par: 4, hints: 1, spools: 4 }
}

test "a hint that sees no way up is counted in another tab too, and only once" {
  set_time_limit(2m)
  first = open_game()
  return_to(first, "2029-12-23", ["cow"])
  second = open_game()
  first.click("Hint")
  expect score(second).hints == 1
  second.click("Hint")
  expect score(first).hints == 1 and score(second).hints == 1
}

test "spools count once they're climbed, in every tab, until their words are undone" {
  set_time_limit(2m)
  tab = open_game()
  expect tab.texts(css(".score dt"))[4] == "Spools"
  spell(tab, "wake")
  expect remark(tab) == "WAKE climbs 1 row. It takes 2 spools." and score(tab).spools == 0
  expect glowing(tab) == "left foot, left hand"
  tab.press("enter")
  expect score(tab).spools == 2
  climb(tab, "little")
  expect score(tab).spools == 4
  tab.reload()
  second = open_game()
  expect score(tab).spools == 4 and score(second).spools == 4
  tab.click("Undo word")
  expect score(tab).spools == 2 and score(second).spools == 2
  second.click("Start over")
  expect score(tab).spools == 0 and score(second).spools == 0
}

test "Start over clears the word that Hint spelled in another tab, and its answer" {
  set_time_limit(2m)
  (first, second) = (open_game(), open_game())
  for _ in 0..5 { first.click("Hint") }
  expect draft(first) == "WAKE" and score(first).hints == 4
  expect remark(first) == "WAKE leads to the top. Press Climb."
  second.click("Start over")
  for tab in [first, second] {
    expect draft(tab) == "" and score(tab).hints == 0
    expect remark(tab) == "Spell a word from the lit pegs to climb. Try WAKE."
  }

  first.press("enter")
  expect score(first) == Score { rows: 6, par: 4 }
  second.click("Redo")
  for tab in [first, second] { expect draft(tab) == "" and score(tab).hints == 4 }
}

test "a draft outlasts another tab's Hint, and its Start over on another wall" {
  set_time_limit(2m)
  (first, second) = (open_game(), open_game())
  spell(first, "wa")
  second.click("Hint")
  expect draft(first) == "WA" and score(first).hints == 1
  choose_wall(second, "The Paint Shelf")
  climb(second, "your")
  second.click("Start over")
  expect score(second) == Score { rows: 16, par: 8 }
    and draft(first) == "WA"
    and score(first).hints == 1
}

test "only the tab that undid a word can redo it, and both show the result" {
  set_time_limit(2m)
  (first, second) = (open_game(), open_game())
  climb(first, "wake little")
  first.click("Undo word")
  expect second.is_disabled("Redo")
  first.click("Redo")
  for tab in [first, second] {
    expect climbed(tab) == "wake little" and score(tab).spools == 4
  }
}

test "Redo keeps the hints that have been counted since, in any tab" {
  set_time_limit(2m)
  (first, second) = (open_game(), open_game())
  climb(first, "wake")
  first.click("Undo word")
  first.click("Hint")
  first.click("Start over")
  for _ in 0..2 { second.click("Hint") }
  first.click("Redo")
  expect climbed(first) == "" and score(first).hints == 3
  first.click("Redo")
  for tab in [first, second] { expect climbed(tab) == "wake" and score(tab).hints == 3 }
}

test "there's nothing to redo once another tab has changed the words" {
  set_time_limit(2m)
  (first, second) = (open_game(), open_game())
  climb(first, "wake little")
  first.click("Undo word")
  if each(true, false) { climb(second, "doe") } else { second.click("Undo word") }
  expect first.is_disabled("Redo")
}

test "hinted words can't be redone once another tab has cleared their count" {
  set_time_limit(2m)
  (first, second) = (open_game(), open_game())
  first.click("Hint")
  climb(first, "ake")
  first.click("Undo word")
  second.click("Start over")
  expect score(first).hints == 0 and first.is_disabled("Redo")
}

test "a climb on another wall, in another tab, leaves Redo alone" {
  set_time_limit(2m)
  (first, second) = (open_game(), open_game())
  climb(first, "wake")
  first.click("Undo word")
  choose_wall(second, "The Paint Shelf")
  climb(second, "your")
  first.click("Redo")
  expect climbed(first) == "wake" and climbed(second) == "your"
}

test "Mute in either tab is shown in the other" {
  (first, second) = (open_game(), open_game())
  first.click("Mute")
  expect second.attribute("Mute", "aria-pressed") == "true"
  second.click("Mute")
  expect first.attribute("Mute", "aria-pressed") == "false"
}
