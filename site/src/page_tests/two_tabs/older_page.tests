// Saves from a tab that was left open, and still runs an older version of the page.
import test_tabs
import ../helpers {
  climb, draft, listed_walls, open_game, save_before_spools, score, spools_at_ending,
}

with test_tabs

test "Start over in a tab that has the older page clears the draft too, and its Hint doesn't" {
  set_time_limit(2m)
  tab = open_game()
  for button in ["Hint", "Start over", "Hint"] { tab.click(button) }
  tab.store(:local, "progress", `{"attempts":{"night-1":{"words":[],"hints":2}}}`)
  expect draft(tab) == "W" and score(tab).hints == 2
  tab.store(:local, "progress", `{"attempts":{"night-1":{"words":[],"hints":0}}}`)
  expect draft(tab) == "" and score(tab).hints == 0
}

test "a save from a tab that knows nothing of spools changes the count, but not the record" {
  set_time_limit(2m)
  tab = open_game()
  climb(tab, "wake little puppet")
  tab.store(:local, "progress", save_before_spools("night-1"))
  expect spools_at_ending(tab) == ["2 of 4 spools"]
    and listed_walls(tab)[0] == "The Floor: ★★★ 2 words, 4 of 4 spools"
}
