// The ending: its stars, the result to copy, and the best result that's kept.
import test_tabs { css }
import ./helpers { Score, climb, drop_climb, listed_walls, open_game, remark, score, spell }

with test_tabs

test "the ending gives the stars and the verse, and a result to copy" {
  tab = open_game()
  climb(tab, "wake little")
  spell(tab, "puppet")
  expect remark(tab) == "PUPPET reaches the workbench!"
  tab.press("enter")
  climb(tab, "more")
  expect tab.is_visible("Home in 3 words")
    and score(tab) == Score { rows: 0, words: 3, par: 4, spools: 4 }
  expect tab.texts(css(".earned span")) == ["Reached the bench", "Par or better", "No hints"]
  expect tab.texts(css("q")) == ["wake little puppet"]
  tab.click("Copy result")
  expect tab.copied()
    == "The Marionette Climbs, Night 1: The Floor\n★★★ 3 words, par 4, 4 of 4 spools"
}

test "a worse climb leaves the best one on record, and the ending leads to the next night" {
  set_time_limit(2m)
  tab = open_game()
  climb(tab, "wake little puppet")
  drop_climb(tab)
  tab.click("Hint")
  climb(tab, "ake little puppet")
  expect tab.count(css(".earned")) == 2
  tab.click("Next night")
  expect tab.is_visible("Night 2 · The Paint Shelf")
  expect listed_walls(tab)[..2]
    == ["The Floor: ★★★ 3 words, 4 of 4 spools", "The Paint Shelf: Not climbed"]
}
