import test_tabs { css }
import ./playing { draft, open_game, score, spell }

with test_tabs

test "a hint adds a letter, mends a wrong one, and is free once the word is whole" {
  tab = open_game()
  tab.click("Hint")
  spell(tab, "t")
  tab.click("Hint")
  expect draft(tab) == "WA" and playing.hints(tab) == "2"
  spell(tab, "ke")
  tab.click("Hint")
  expect playing.remark(tab) == "WAKE leads to the top. Press Climb." and playing.hints(tab) == "2"
}

test "undoing doesn't give hints back, but starting over does" {
  tab = open_game()
  tab.click("Hint")
  playing.climb(tab, "ake")
  tab.click("Undo word")
  expect playing.hints(tab) == "1"
  tab.click("Start over")
  expect playing.hints(tab) == "0"
}

test "hints alone lead home, even after a wrong turn" {
  set_time_limit(2m)
  tab = open_game()
  playing.climb(tab, "clip")
  for _ in 0..80 {
    if tab.is_disabled("Hint") { break }
    tab.click("Hint")
    if playing.remark(tab).ends_with("Press Climb.") { tab.click("Climb") }
  }

  expect score(tab).starts_with("0 ")
  expect tab.texts(css(".stars li:not(.earned) span")).has("No hints")
}

test "the ending gives the stars and the verse, and a result to copy" {
  tab = open_game()
  playing.climb(tab, "wake little")
  spell(tab, "puppet")
  expect playing.remark(tab) == "PUPPET reaches the workbench!"
  tab.press("enter")
  playing.climb(tab, "more")
  expect tab.is_visible("Home in 3 words") and score(tab) == "0 3 4"
  expect tab.texts(css(".earned span")) == ["Reached the bench", "Par or better", "No hints"]
  expect tab.texts(css("q")) == ["wake little puppet"]
  tab.click("Copy result")
  expect tab.copied() == "The Marionette Climbs, Night 1: The Floor\n★★★ 3 words, par 4"
}
