// The focus, the dialogs and Mute, and that a stray click does no harm.
import json
import test_tabs { css }
import ../rules/levels { nights }
import ../rules/progress { Progress }
import ./helpers { Score, climb, draft, open_game, remark, return_to, score, spell }

with test_tabs

test "after clicking the keys, Enter climbs and doesn't press the last key again" {
  tab = open_game()
  for key in ["W", "A", "K", "Delete a letter", "K", "E"] { tab.click(key) }
  tab.press("enter")
  expect draft(tab) == "" and score(tab) == Score { rows: 5, words: 1, par: 4, spools: 2 }
}

test "Enter presses a button that was reached by keyboard, until typing begins again" {
  tab = open_game()
  spell(tab, "wak")
  tab.focus("Delete a letter")
  tab.press("enter")
  expect draft(tab) == "WA" and remark(tab) == "Pick a lit letter for the left foot."
  climb(tab, "ke")
  expect score(tab) == Score { rows: 5, words: 1, par: 4, spools: 2 }
}

test "keys that are pressed in a dialog don't reach the puppet" {
  tab = open_game()
  spell(tab, "w")
  tab.click(css(".wall-name"))
  spell(tab, "a")
  tab.press("escape")
  expect draft(tab) == "W"
  climb(tab, "ake")
  expect score(tab) == Score { rows: 5, words: 1, par: 4, spools: 2 }
}

test "the help opens and closes, and typing carries on afterward" {
  tab = open_game()
  spell(tab, "wa")
  tab.click("Help")
  expect tab.is_visible("Only a word makes the puppet climb.")
  expect tab.is_visible("Each limb has a spool to fetch.")
  expect tab.is_visible("Redo takes back Undo word or Start over,")
  tab.click("Got it")
  climb(tab, "ke")
  expect score(tab) == Score { rows: 5, words: 1, par: 4, spools: 2 }
}

test "muting is remembered" {
  tab = open_game()
  expect tab.attribute("Mute", "aria-pressed") == "false"
  tab.click("Mute")
  tab.reload()
  expect tab.attribute("Mute", "aria-pressed") == "true"
}

test "looking away from a climb and coming back changes nothing in it" {
  set_time_limit(2m)
  tab = open_game()
  return_to(tab, "night-1", ["wake", "little"])
  tab.click("Hint")
  spell(tab, "u")
  detours: List<(Text, Text)> = [
    ("Mute", "Mute"),
    ("Help", "Got it"),
    ("Start over", "Keep climbing"),
    (css(".wall-name"), "Close"),
    (css(".wall-name"), css(".walls [aria-current=true]")),
  ]
  for (away, back) in detours {
    tab.click(away)
    tab.click(back)
    expect draft(tab) == "PU"
      and score(tab) == Score { rows: 1, words: 2, par: 4, hints: 1, spools: 4 }
  }
}

test "no one click in the panel loses more than a word, partway up or at the top" {
  set_time_limit(3m)
  words = nights[0].wall().verse[..each(2, 3)]
  tab = open_game()
  return_to(tab, "night-1", words)
  for button in tab.texts(css(".panel button:not(.letter):not(.erase):not([disabled])")) {
    return_to(tab, "night-1", words)
    tab.click(button)
    kept = json.decode<Progress>(tab.stored(:local, "progress") else panic("nothing is saved"))
    expect kept.attempt("night-1").words.size >= words.size - 1
  }
}

test "a double tap on the last Climb doesn't throw the climb away" {
  tab = open_game()
  tab.resize(667, 340)
  climb(tab, "wake little")
  spell(tab, "puppet")
  tab.point_at("Climb", 10.0, 15.0)
  for _ in 0..2 {
    tab.pointer_down()
    tab.pointer_up()
  }

  tab.reload()
  expect score(tab) == Score { rows: 0, words: 3, par: 4, spools: 4 }
}

test "random clicks and keys never break the page" {
  set_time_limit(2m)
  tab = open_game()
  tab.run_random_steps(60)
  expect tab.count(css("canvas")) == 1
}
