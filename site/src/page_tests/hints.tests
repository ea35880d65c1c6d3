// What Hint spells and says, and how it's counted.
import test_tabs { css }
import ./helpers { climb, draft, glowing, open_game, remark, return_to, score, spell }

with test_tabs

test "a hint adds a letter, mends a wrong one, and costs no more once the word is whole" {
  tab = open_game()
  tab.click("Hint")
  spell(tab, "t")
  tab.click("Hint")
  expect draft(tab) == "WA" and score(tab).hints == 2
  spell(tab, "ke")
  tab.click("Hint")
  expect remark(tab) == "WAKE leads to the top. Press Climb." and score(tab).hints == 2
}

test "a hint that only takes off a letter is counted, and the next one confirms the word" {
  tab = open_game()
  tab.click("Hint")
  spell(tab, "aket")
  expect draft(tab) == "WAKET" and score(tab).hints == 1
  tab.click("Hint")
  expect draft(tab) == "WAKE" and score(tab).hints == 2
  expect remark(tab) == "WAKE climbs 1 row. It takes 2 spools."
  tab.click("Hint")
  expect score(tab).hints == 2 and remark(tab) == "WAKE leads to the top. Press Climb."
}

test "a hint that only confirms a word counts once, is saved, and costs the star" {
  set_time_limit(2m)
  tab = open_game()
  spell(tab, "wake")
  for _ in 0..2 {
    tab.click("Hint")
    expect remark(tab) == "WAKE leads to the top. Press Climb."
    expect draft(tab) == "WAKE" and score(tab).hints == 1
  }

  tab.reload()
  expect score(tab).hints == 1
  climb(tab, "wake little puppet")
  expect tab.texts(css(".earned span")) == ["Reached the bench", "Par or better"]
  expect tab.texts(css(".stars li:not(.earned) span")) == ["No hints"]
}

test "nobody pays again to hear that a hinted word is whole" {
  tab = open_game()
  for _ in 0..5 { tab.click("Hint") }
  expect draft(tab) == "WAKE" and score(tab).hints == 4
}

test "undoing doesn't give hints back, but starting over does" {
  tab = open_game()
  tab.click("Hint")
  climb(tab, "ake")
  tab.click("Undo word")
  expect score(tab).hints == 1
  tab.click("Start over")
  expect score(tab).hints == 0
}

test "hints alone lead home, even after a wrong turn" {
  set_time_limit(2m)
  tab = open_game()
  climb(tab, "clip")
  for _ in 0..80 {
    if tab.is_disabled("Hint") { break }
    tab.click("Hint")
    if remark(tab).ends_with("Press Climb.") { tab.click("Climb") }
  }

  expect score(tab).rows == 0
  expect tab.texts(css(".stars li:not(.earned) span")).has("No hints")
}

test "there's still a hint when the saved count is as high as it can go" {
  tab = open_game()
  tab.store(:local, "progress", `{"attempts":{"night-1":{"hints":4294967295}}}`)
  tab.reload()
  tab.click("Hint")
  expect draft(tab) == "W" and score(tab).hints == 4294967295
}

test "in a trap, a hint counts and says to undo, after which there is one" {
  set_time_limit(2m)
  tab = open_game()
  return_to(tab, "2029-12-23", ["cow"])
  tab.click("Hint")
  expect remark(tab) == "The puppet can't see a way up from here. Undo a word."
  expect score(tab).hints == 1 and draft(tab) == ""
  tab.click("Undo word")
  tab.click("Hint")
  expect score(tab).hints == 2 and draft(tab).size == 1
  tab.click("Start over")
  expect score(tab).hints == 0
}

test "off the verse, hints spell a word that takes the glowing spool" {
  set_time_limit(2m)
  tab = open_game()
  return_to(tab, "night-5", [])
  climb(tab, "earn")
  expect glowing(tab) == "left foot" and score(tab).hints == 0
  for _ in 0..5 { tab.click("Hint") }
  expect draft(tab) == "GOUT" and score(tab).hints == 4
  expect remark(tab) == "GOUT leads to the top. Press Climb."
  tab.press("enter")
  expect score(tab).spools == 1
}
