// Undo word, Start over and Redo.
import test_tabs { css }
import ./helpers {
  Score, choose_wall, climb, climbed, draft, drop_climb, listed_walls, open_game, remark, return_to,
  score, spell,
}

with test_tabs

test "words can be undone one at a time, or all at once" {
  set_time_limit(120s)
  tab = open_game()
  climb(tab, "wake little")
  spell(tab, "pu")
  tab.click("Undo word")
  expect draft(tab) == "" and score(tab) == Score { rows: 5, words: 1, par: 4, spools: 2 }
  climb(tab, "little")
  tab.click("Start over")
  tab.click("Keep climbing")
  expect score(tab) == Score { rows: 1, words: 2, par: 4, spools: 4 }
  drop_climb(tab)
  expect score(tab) == Score { rows: 6, par: 4 } and tab.is_disabled("Undo word")
}

test "Start over asks before it drops a finished climb, and staying home drops nothing" {
  set_time_limit(2m)
  tab = open_game()
  climb(tab, "wake little puppet")
  tab.click("Start over")
  expect tab.is_visible("Drop back to the floor?")
  expect tab.texts(css("dialog button")) == ["Stay home", "Drop"]
  tab.click("Stay home")
  expect tab.is_visible("Home in 3 words") and tab.is_disabled("Redo")
}

test "undone words are climbed again, a press for each" {
  set_time_limit(2m)
  tab = open_game()
  expect tab.is_disabled("Redo")
  climb(tab, "wake little")
  expect tab.is_disabled("Redo")
  for _ in 0..2 { tab.click("Undo word") }
  tab.click("Redo")
  expect climbed(tab) == "wake" and score(tab) == Score { rows: 5, words: 1, par: 4, spools: 2 }
  tab.click("Redo")
  expect climbed(tab) == "wake little"
    and score(tab) == Score { rows: 1, words: 2, par: 4, spools: 4 }
  expect tab.texts(css(".slots [aria-current] small")) == ["left foot"] and tab.is_disabled("Redo")
}

test "a dropped climb comes back in one press, and then the word undone before it" {
  set_time_limit(2m)
  tab = open_game()
  return_to(tab, "night-7", [])
  climb(tab, "she fell asleep with")
  tab.click("Undo word")
  drop_climb(tab)
  tab.click("Redo")
  expect climbed(tab) == "she fell asleep"
    and score(tab) == Score { rows: 27, words: 3, par: 15, spools: 1 }
  tab.click("Redo")
  expect climbed(tab) == "she fell asleep with"
    and score(tab) == Score { rows: 25, words: 4, par: 15, spools: 1 }
  expect tab.is_disabled("Redo")
  tab.reload()
  expect climbed(tab) == "she fell asleep with"
}

test "Redo outlasts typing, deleting, a refused word and a declined Start over, and clears a draft" {
  set_time_limit(2m)
  tab = open_game()
  climb(tab, "wake little puppet")
  tab.click("Undo word")
  tab.click("Start over")
  tab.click("Keep climbing")
  tab.click("Undo word")
  spell(tab, "l")
  tab.press("escape")
  spell(tab, "l")
  tab.press("backspace")
  climb(tab, "di")
  expect remark(tab) == "A word needs at least 3 letters." and draft(tab) == "DI"
  tab.click("Redo")
  expect climbed(tab) == "wake little" and draft(tab) == ""
  expect remark(tab) == "Pick a lit letter for the left foot."
  tab.click("Redo")
  expect climbed(tab) == "wake little puppet" and tab.is_disabled("Redo")
}

test "climbing a word leaves nothing to redo" {
  set_time_limit(2m)
  tab = open_game()
  climb(tab, "wake little")
  tab.click("Undo word")
  spell(tab, "doe")
  if each(true, false) { tab.press("enter") } else { tab.click("Climb") }
  expect tab.is_disabled("Redo")
  tab.click("Undo word")
  tab.click("Redo")
  expect climbed(tab) == "wake doe" and tab.is_disabled("Redo")
}

test "a Redo that brings the puppet home shows the ending" {
  set_time_limit(2m)
  tab = open_game()
  climb(tab, "wake little puppet")
  for drops_all in [true, false] {
    if drops_all { drop_climb(tab) } else { tab.click("Undo word") }
    expect not tab.is_visible("Home in 3 words")
    tab.click("Redo")
    expect tab.is_visible("Home in 3 words") and tab.count(css(".earned")) == 3
    expect tab.texts(css(".haul")) == ["4 of 4 spools · The maker wakes: “Welcome home!”"]
  }
}

test "what can be redone is forgotten at a reload and on another wall, but not on the same one" {
  set_time_limit(2m)
  tab = open_game()
  climb(tab, "wake")
  tab.click("Undo word")
  tab.reload()
  expect tab.is_disabled("Redo")
  climb(tab, "wake")
  tab.click("Undo word")
  choose_wall(tab, "The Floor")
  expect not tab.is_disabled("Redo")
  for title in ["The Paint Shelf", "The Floor"] {
    choose_wall(tab, title)
    expect tab.is_disabled("Redo")
  }
}

test "a hinted climb comes back with its hints, and still misses the star" {
  set_time_limit(2m)
  tab = open_game()
  for _ in 0..2 { tab.click("Hint") }
  climb(tab, "ke little puppet")
  drop_climb(tab)
  expect score(tab).hints == 0
  tab.click("Redo")
  expect score(tab).hints == 2 and tab.texts(css(".stars li:not(.earned) span")) == ["No hints"]
  expect listed_walls(tab)[0] == "The Floor: ★★☆ 3 words, 4 of 4 spools"
}
