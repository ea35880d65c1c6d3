// A tab that the browser froze, so that it didn't hear another's save.
import test_tabs
import ../helpers {
  Score, choose_wall, climb, climbed, draft, listed_walls, open_game, remark, score, spell,
}

with test_tabs

test "a tab that slept through another's save can't erase it, whatever is done there" {
  set_time_limit(2m)
  tab = open_game()
  climb(tab, "ace")
  newer = `{"attempts":{"night-1":{"words":["wake","little"],"hints":2}}}`
  tab.store(:local, "progress", newer, is_heard: false)
  match each("Hint", "Undo word", "Start over", "a word", "the same wall") {
    "a word" => climb(tab, "hid")
    "the same wall" => choose_wall(tab, "The Floor")
    button => tab.click(button)
  }

  expect score(tab) == Score { rows: 1, words: 2, par: 4, hints: 2, spools: 4 }
  tab.reload()
  expect score(tab) == Score { rows: 1, words: 2, par: 4, hints: 2, spools: 4 }
}

test "a tab that slept through a fresh start can't confirm a word for the new climb" {
  set_time_limit(2m)
  tab = open_game()
  tab.click("Hint")
  spell(tab, "ake")
  tab.store(:local, "progress", `{"attempts":{"night-1":{}}}`, is_heard: false)
  tab.click("Hint")
  expect remark(tab) == "This climb has changed in another tab. Carry on from here."
  expect draft(tab) == "" and score(tab).hints == 0
}

test "a tab that slept through another's save can't erase it by Redo, or redo a refused press" {
  set_time_limit(2m)
  tab = open_game()
  climb(tab, "ace hid")
  tab.click("Undo word")
  newer = `{"attempts":{"night-1":{"words":["wake","little"],"hints":2}}}`
  tab.store(:local, "progress", newer, is_heard: false)
  tab.click(each("Redo", "Undo word", "Start over"))
  expect remark(tab) == "This climb has changed in another tab. Carry on from here."
  expect climbed(tab) == "wake little" and score(tab).hints == 2 and tab.is_disabled("Redo")
  tab.reload()
  expect climbed(tab) == "wake little" and score(tab).hints == 2
}

test "a finish that's refused in a tab that slept sets no record" {
  set_time_limit(2m)
  tab = open_game()
  climb(tab, "wake little")
  newer = `{"attempts":{"night-1":{}},"bests":{"night-1":{"stars":1,"words":9}}}`
  tab.store(:local, "progress", newer, is_heard: false)
  climb(tab, "puppet")
  expect score(tab).spools == 0 and listed_walls(tab)[0] == "The Floor: ★☆☆ 9 words"
}

test "a tab that slept through a save on another wall still counts a hint, and clears the count" {
  set_time_limit(2m)
  tab = open_game()
  climb(tab, "wake")
  for (button, count, elsewhere) in [("Hint", 1, "night-2"), ("Start over", 0, "night-3")] {
    saved = tab.stored(:local, "progress") else panic("nothing is saved")
    newer = saved.replace(`"attempts":{`, `"attempts":{"` + elsewhere + `":{"hints":1},`)
    expect newer != saved
    tab.store(:local, "progress", newer, is_heard: false)
    tab.click(button)
    expect score(tab).hints == count
  }
}
