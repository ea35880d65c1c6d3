// The ending: its stars, the result to copy, and the best result that's kept.
import test_tabs { css }
import ./helpers {
  Score, climb, drop_climb, listed_walls, open_game, remark, return_to, score, spell,
  spools_at_ending,
}

with test_tabs

test "the ending gives the stars and the verse, and a result to copy" {
  tab = open_game()
  climb(tab, "wake little")
  spell(tab, "puppet")
  expect remark(tab) == "PUPPET reaches the workbench!"
  tab.press("enter")
  climb(tab, "more")
  expect tab.is_visible("Home in 3 words")
    and score(tab) == Score { rows: 0, words: 3, par: 4, spools: 4 }
  expect tab.texts(css(".earned span")) == ["Reached the bench", "Par or better", "No hints"]
  expect tab.texts(css("q")) == ["wake little puppet"]
  tab.click("Copy result")
  expect tab.copied()
    == "The Marionette Climbs, Night 1: The Floor\n★★★ 3 words, par 4, 4 of 4 spools"
}

test "a climb of exactly par earns all three stars, with no spools" {
  set_time_limit(2m)
  tab = open_game()
  climb(tab, "ace hid sop liter")
  expect tab.is_visible("Home in 4 words") and spools_at_ending(tab) == ["0 of 4 spools"]
  expect tab.texts(css(".earned span")) == ["Reached the bench", "Par or better", "No hints"]
}

test "a climb of one word over par misses that star" {
  set_time_limit(2m)
  tab = open_game()
  climb(tab, "ace hid awe elope tip")
  expect tab.texts(css(".earned span")) == ["Reached the bench", "No hints"]
  expect tab.texts(css(".stars li:not(.earned) span")) == ["Par or better"]
  expect listed_walls(tab)[0] == "The Floor: ★★☆ 5 words, 0 of 4 spools"
}

test "a climb over par earns one star if Hint was pressed, though its letter was cleared" {
  set_time_limit(2m)
  tab = open_game()
  tab.click("Hint")
  tab.press("escape")
  climb(tab, "ace hid awe elope tip")
  expect tab.texts(css(".earned span")) == ["Reached the bench"]
  tab.click("Copy result")
  expect tab.copied()
    == "The Marionette Climbs, Night 1: The Floor\n★☆☆ 5 words, par 4, 0 of 4 spools"
}

test "a daily wall's result is copied with its date, and the page says so" {
  set_time_limit(2m)
  tab = open_game()
  return_to(tab, "2027-01-08", [])
  climb(tab, "painted dragons scramble behind the ribbons")
  tab.click("Copy result")
  expect tab.is_visible("Copied. Send it to a friend!")
  expect tab.copied()
    == "The Marionette Climbs, Daily wall: 2027-01-08\n★★★ 6 words, par 9, 4 of 4 spools"
}

test "a worse climb leaves the best one on record, and the ending leads to the next night" {
  set_time_limit(2m)
  tab = open_game()
  climb(tab, "wake little puppet")
  drop_climb(tab)
  tab.click("Hint")
  climb(tab, "ake little puppet")
  expect tab.count(css(".earned")) == 2
  tab.click("Next night")
  expect tab.is_visible("Night 2 · The Paint Shelf")
  expect listed_walls(tab)[..2]
    == ["The Floor: ★★★ 3 words, 4 of 4 spools", "The Paint Shelf: Not climbed"]
}

test "the first climb in README.md goes as it's shown there" {
  set_time_limit(2m)
  tab = open_game()
  for (word, said, rows, words, spools) in [
    ("wake", "WAKE climbs 1 row. It takes 2 spools.", 5, 1, 2),
    ("little", "LITTLE climbs 4 rows. It takes 2 spools.", 1, 2, 4),
    ("puppet", "PUPPET reaches the workbench!", 0, 3, 4),
  ] {
    spell(tab, word)
    expect remark(tab) == said
    tab.press("enter")
    expect score(tab) == Score { rows, words, par: 4, spools }
  }

  expect tab.is_visible("Home in 3 words") and tab.count(css(".earned")) == 3
}
