import test_tabs { css }
import ./helpers { Score, climb, climbed, draft, lit_keys, open_game, remark, return_to, score, spell }

with test_tabs

test "a word is previewed as it's typed, and climbed at Enter" {
  tab = open_game()
  expect score(tab) == Score { rows: 6, par: 4 }
  expect remark(tab) == "Spell a word from the lit pegs to climb. Try WAKE."
  spell(tab, "Wa")
  expect remark(tab) == "Pick a lit letter for the left foot."
  spell(tab, "ke")
  expect draft(tab) == "WAKE" and score(tab) == Score { rows: 6, par: 4 }
  expect remark(tab) == "WAKE climbs 1 row. It takes 2 spools."
  tab.press("enter")
  tab.press("enter")
  expect draft(tab) == "" and score(tab) == Score { rows: 5, words: 1, par: 4, spools: 2 }
  expect climbed(tab) == "wake"
}

test "the keys in reach are enabled, and those that lead to a word are lit" {
  tab = open_game()
  spell(tab, "w")
  expect tab.texts(css(".letter:not([disabled])")).join("") == "ETOAD"
  expect lit_keys(tab) == "EOA"
}

test "no key is lit toward an unsuggested word, which can still be typed and climbed" {
  set_time_limit(2m)
  tab = open_game()
  spell(tab, "cre")
  expect lit_keys(tab) == "EPM" and not tab.is_disabled("T")
  spell(tab, "t")
  expect lit_keys(tab) == "" and remark(tab) == "No lit letter follows CRET."
  spell(tab, "in")
  expect remark(tab) == "CRETIN gains no height."
  tab.press("enter")
  expect climbed(tab) == "cretin"
}

test "a word that only an unsuggested one goes on from is previewed, with nothing lit" {
  set_time_limit(2m)
  tab = open_game()
  return_to(tab, "night-4", [])
  spell(tab, "moles")
  expect lit_keys(tab) == "" and not tab.is_disabled("T")
  expect remark(tab) == "MOLES gains no height."
  tab.press("escape")
  spell(tab, "spe")
  expect lit_keys(tab) == "DC" and not tab.is_disabled("R")
}

test "where every playable word is unsuggested, nothing is lit and the page says to undo" {
  set_time_limit(2m)
  tab = open_game()
  return_to(tab, "night-4", [])
  climb(tab, "disc mete")
  expect climbed(tab) == "disc mete"
  expect lit_keys(tab) == "" and tab.name_of(css("canvas")).ends_with("Lit pegs: none.")
  expect remark(tab) == "No letter is lit here. Undo a word."
  climb(tab, "pimp")
  expect score(tab) == Score { rows: 22, words: 3, par: 11 }
}

test "a slur isn't lit beside a plain word, and a saved climb that has it comes back whole" {
  set_time_limit(2m)
  tab = open_game()
  return_to(tab, "2027-03-16", [])
  climb(tab, "seem")
  spell(tab, "midge")
  expect lit_keys(tab) == "S"
  return_to(tab, "2027-03-16", ["seem", "midgets"])
  expect climbed(tab) == "seem midgets"
}

test "after clicking the keys, Enter climbs and doesn't press the last key again" {
  tab = open_game()
  for key in ["W", "A", "K", "Delete a letter", "K", "E"] { tab.click(key) }
  tab.press("enter")
  expect draft(tab) == "" and score(tab) == Score { rows: 5, words: 1, par: 4, spools: 2 }
}

test "Enter presses a button that was reached by keyboard, until typing begins again" {
  tab = open_game()
  spell(tab, "wak")
  tab.focus("Delete a letter")
  tab.press("enter")
  expect draft(tab) == "WA" and remark(tab) == "Pick a lit letter for the left foot."
  climb(tab, "ke")
  expect score(tab) == Score { rows: 5, words: 1, par: 4, spools: 2 }
}

test "each mistake is explained, and moves nothing" {
  tab = open_game()
  spell(tab, "z")
  expect remark(tab) == "The left hand has no free Z in reach." and draft(tab) == ""
  climb(tab, "wa")
  expect remark(tab) == "A word needs at least 3 letters."
  climb(tab, "k")
  expect remark(tab) == "WAK isn't in the puppet's dictionary."
  expect draft(tab) == "WAK" and score(tab) == Score { rows: 6, par: 4 }
  tab.press("escape")
  spell(tab, "w1t")
  tab.press("ctrl+e")
  expect remark(tab) == "No word that can be climbed from here starts with WT."
}

test "the preview says how far a word would go, up or down" {
  tab = open_game()
  for (word, outcome) in [
    ("CLIP", "drops 2 rows"), ("ACE", "gains no height"), ("MANIA", "climbs 3 rows"),
  ] {
    spell(tab, word)
    expect remark(tab) == "{word} {outcome}." and tab.count(css(".climb.ready")) == 1
    tab.press("escape")
  }
}

test "a word that no other could follow is warned of, and refused" {
  tab = open_game()
  spell(tab, "pearls")
  expect remark(tab) == "PEARLS is a dead end: no word could begin from that pose."
  expect tab.count(css(".climb.ready")) == 0
  tab.click("Climb")
  expect draft(tab) == "PEARLS" and score(tab) == Score { rows: 6, par: 4 }
}

test "a word is accepted though only dead ends can follow it, and the page says to undo" {
  set_time_limit(2m)
  tab = open_game()
  return_to(tab, "2027-07-06", [])
  climb(tab, "dig")
  expect climbed(tab) == "dig"
  expect remark(tab) == "Every word from here is a dead end. Undo a word."
}

test "a half-spelled word isn't saved, though its hint is" {
  tab = open_game()
  tab.click("Hint")
  spell(tab, "a")
  expect draft(tab) == "WA"
  tab.reload()
  expect draft(tab) == "" and score(tab).hints == 1
}

test "a ninth letter is refused, and the eight can still be climbed" {
  tab = open_game()
  spell(tab, "pantsuits")
  expect remark(tab) == "A word has at most 8 letters."
  tab.click("Climb")
  expect score(tab) == Score { rows: 2, words: 1, par: 4, spools: 1 }
}

test "the slots carry the cycle of limbs into the next word" {
  tab = open_game()
  climb(tab, "wake little")
  expect tab.texts(css(".slots small"))[..3] == ["left foot", "right foot", "left hand"]
  spell(tab, "p")
  expect tab.texts(css(".slots small"))[..3] == ["left foot", "right foot", "left hand"]
  expect tab.texts(css(".slots [aria-current] small")) == ["right foot"]
}

test "a double tap on the last Climb doesn't throw the climb away" {
  tab = open_game()
  tab.resize(667, 340)
  climb(tab, "wake little")
  spell(tab, "puppet")
  tab.point_at("Climb", 10.0, 15.0)
  for _ in 0..2 {
    tab.pointer_down()
    tab.pointer_up()
  }

  tab.reload()
  expect score(tab) == Score { rows: 0, words: 3, par: 4, spools: 4 }
}

test "muting is remembered" {
  tab = open_game()
  expect tab.attribute("Mute", "aria-pressed") == "false"
  tab.click("Mute")
  tab.reload()
  expect tab.attribute("Mute", "aria-pressed") == "true"
}

test "the help opens and closes, and typing carries on afterward" {
  tab = open_game()
  spell(tab, "wa")
  tab.click("Help")
  expect tab.is_visible("Only a word makes the puppet climb.")
  expect tab.is_visible("Each limb has a spool to fetch.")
  expect tab.is_visible("Redo takes back Undo word or Start over,")
  tab.click("Got it")
  climb(tab, "ke")
  expect score(tab) == Score { rows: 5, words: 1, par: 4, spools: 2 }
}

test "random clicks and keys never break the page" {
  set_time_limit(2m)
  tab = open_game()
  tab.run_random_steps(60)
  expect tab.count(css("canvas")) == 1
}
