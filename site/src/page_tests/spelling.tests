// Typing a word, its preview, and whether it's climbed or refused.
import test_tabs { css }
import ./helpers { Score, climb, climbed, draft, open_game, remark, return_to, score, spell }

with test_tabs

test "a word is previewed as it's typed, and climbed at Enter" {
  tab = open_game()
  expect score(tab) == Score { rows: 6, par: 4 }
  expect remark(tab) == "Spell a word from the lit pegs to climb. Try WAKE."
  spell(tab, "Wa")
  expect remark(tab) == "Pick a lit letter for the left foot."
  spell(tab, "ke")
  expect draft(tab) == "WAKE" and score(tab) == Score { rows: 6, par: 4 }
  expect remark(tab) == "WAKE climbs 1 row. It takes 2 spools."
  tab.press("enter")
  tab.press("enter")
  expect draft(tab) == "" and score(tab) == Score { rows: 5, words: 1, par: 4, spools: 2 }
  expect climbed(tab) == "wake"
}

test "each mistake is explained, and moves nothing" {
  tab = open_game()
  spell(tab, "z")
  expect remark(tab) == "The left hand has no free Z in reach." and draft(tab) == ""
  climb(tab, "wa")
  expect remark(tab) == "A word needs at least 3 letters."
  climb(tab, "k")
  expect remark(tab) == "WAK isn't in the puppet's dictionary."
  expect draft(tab) == "WAK" and score(tab) == Score { rows: 6, par: 4 }
  tab.press("escape")
  spell(tab, "w1t")
  tab.press("ctrl+e")
  expect remark(tab) == "No word that can be climbed from here starts with WT."
}

test "the preview says how far a word would go, up or down" {
  tab = open_game()
  for (word, outcome) in [
    ("CLIP", "drops 2 rows"), ("ACE", "gains no height"), ("MANIA", "climbs 3 rows"),
  ] {
    spell(tab, word)
    expect remark(tab) == "{word} {outcome}." and tab.count(css(".climb.ready")) == 1
    tab.press("escape")
  }
}

test "a word that no other could follow is warned of, and refused" {
  tab = open_game()
  spell(tab, "pearls")
  expect remark(tab) == "PEARLS is a dead end: no word could begin from that pose."
  expect tab.count(css(".climb.ready")) == 0
  tab.click("Climb")
  expect draft(tab) == "PEARLS" and score(tab) == Score { rows: 6, par: 4 }
}

test "a word is accepted though only dead ends can follow it, and the page says to undo" {
  set_time_limit(2m)
  tab = open_game()
  return_to(tab, "2027-07-06", [])
  climb(tab, "dig")
  expect climbed(tab) == "dig"
  expect remark(tab) == "Every word from here is a dead end. Undo a word."
}

test "a ninth letter is refused, and the eight can still be climbed" {
  tab = open_game()
  spell(tab, "pantsuits")
  expect remark(tab) == "A word has at most 8 letters."
  tab.click("Climb")
  expect score(tab) == Score { rows: 2, words: 1, par: 4, spools: 1 }
}

test "the slots carry the cycle of limbs into the next word" {
  tab = open_game()
  climb(tab, "wake little")
  expect tab.texts(css(".slots small"))[..3] == ["left foot", "right foot", "left hand"]
  spell(tab, "p")
  expect tab.texts(css(".slots small"))[..3] == ["left foot", "right foot", "left hand"]
  expect tab.texts(css(".slots [aria-current] small")) == ["right foot"]
}
