// Which keys are lit, and unsuggested words. The lit pegs are in stage.tests.
import test_tabs { css }
import ./helpers { Score, climb, climbed, lit_keys, open_game, remark, return_to, score, spell }

with test_tabs

test "the keys in reach are enabled, and those that lead to a word are lit" {
  tab = open_game()
  spell(tab, "w")
  expect tab.texts(css(".letter:not([disabled])")).join("") == "ETOAD"
  expect lit_keys(tab) == "EOA"
}

test "no key is lit toward an unsuggested word, which can still be typed and climbed" {
  set_time_limit(2m)
  tab = open_game()
  spell(tab, "cre")
  expect lit_keys(tab) == "EPM" and not tab.is_disabled("T")
  spell(tab, "t")
  expect lit_keys(tab) == "" and remark(tab) == "No lit letter follows CRET."
  spell(tab, "in")
  expect remark(tab) == "CRETIN gains no height."
  tab.press("enter")
  expect climbed(tab) == "cretin"
}

test "a word that only an unsuggested one goes on from is previewed, with nothing lit" {
  set_time_limit(2m)
  tab = open_game()
  return_to(tab, "night-4", [])
  spell(tab, "moles")
  expect lit_keys(tab) == "" and not tab.is_disabled("T")
  expect remark(tab) == "MOLES gains no height."
  tab.press("escape")
  spell(tab, "spe")
  expect lit_keys(tab) == "DC" and not tab.is_disabled("R")
}

test "where every playable word is unsuggested, nothing is lit and the page says to undo" {
  set_time_limit(2m)
  tab = open_game()
  return_to(tab, "night-4", [])
  climb(tab, "disc mete")
  expect climbed(tab) == "disc mete"
  expect lit_keys(tab) == "" and tab.name_of(css("canvas")).ends_with("Lit pegs: none.")
  expect remark(tab) == "No letter is lit here. Undo a word."
  climb(tab, "pimp")
  expect score(tab) == Score { rows: 22, words: 3, par: 11 }
}

test "a slur isn't lit beside a plain word, and a saved climb that has it comes back whole" {
  set_time_limit(2m)
  tab = open_game()
  return_to(tab, "2027-03-16", [])
  climb(tab, "seem")
  spell(tab, "midge")
  expect lit_keys(tab) == "S"
  return_to(tab, "2027-03-16", ["seem", "midgets"])
  expect climbed(tab) == "seem midgets"
}
