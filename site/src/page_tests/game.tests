import json
import test_tabs { css }
import ../rules/levels { nights }
import ../rules/progress { Progress }
import ../rules/samples { climb_on }
import ../rules/search { playable_moves }
import ./helpers {
  Score, choose_wall, climb, climbed, draft, drop_climb, listed_walls, open_game, remark, return_to,
  score, spell,
}

with test_tabs

test "a hint adds a letter, mends a wrong one, and costs no more once the word is whole" {
  tab = open_game()
  tab.click("Hint")
  spell(tab, "t")
  tab.click("Hint")
  expect draft(tab) == "WA" and score(tab).hints == 2
  spell(tab, "ke")
  tab.click("Hint")
  expect remark(tab) == "WAKE leads to the top. Press Climb." and score(tab).hints == 2
}

test "a hint that only confirms a word counts once, is saved, and costs the star" {
  set_time_limit(2m)
  tab = open_game()
  spell(tab, "wake")
  for _ in 0..2 {
    tab.click("Hint")
    expect remark(tab) == "WAKE leads to the top. Press Climb."
    expect draft(tab) == "WAKE" and score(tab).hints == 1
  }

  tab.reload()
  expect score(tab).hints == 1
  climb(tab, "wake little puppet")
  expect tab.texts(css(".earned span")) == ["Reached the bench", "Par or better"]
  expect tab.texts(css(".stars li:not(.earned) span")) == ["No hints"]
}

test "nobody pays again to hear that a hinted word is whole" {
  tab = open_game()
  for _ in 0..5 { tab.click("Hint") }
  expect draft(tab) == "WAKE" and score(tab).hints == 4
}

test "undoing doesn't give hints back, but starting over does" {
  tab = open_game()
  tab.click("Hint")
  climb(tab, "ake")
  tab.click("Undo word")
  expect score(tab).hints == 1
  tab.click("Start over")
  expect score(tab).hints == 0
}

test "hints alone lead home, even after a wrong turn" {
  set_time_limit(2m)
  tab = open_game()
  climb(tab, "clip")
  for _ in 0..80 {
    if tab.is_disabled("Hint") { break }
    tab.click("Hint")
    if remark(tab).ends_with("Press Climb.") { tab.click("Climb") }
  }

  expect score(tab).rows == 0
  expect tab.texts(css(".stars li:not(.earned) span")).has("No hints")
}

test "the ending gives the stars and the verse, and a result to copy" {
  tab = open_game()
  climb(tab, "wake little")
  spell(tab, "puppet")
  expect remark(tab) == "PUPPET reaches the workbench!"
  tab.press("enter")
  climb(tab, "more")
  expect tab.is_visible("Home in 3 words")
    and score(tab) == Score { rows: 0, words: 3, par: 4, spools: 4 }
  expect tab.texts(css(".earned span")) == ["Reached the bench", "Par or better", "No hints"]
  expect tab.texts(css("q")) == ["wake little puppet"]
  tab.click("Copy result")
  expect tab.copied()
    == "The Marionette Climbs, Night 1: The Floor\n★★★ 3 words, par 4, 4 of 4 spools"
}

test "a climb and its hints outlast a reload, and a visit to another wall" {
  set_time_limit(2m)
  tab = open_game()
  tab.click("Hint")
  climb(tab, "ake")
  spell(tab, "li")
  choose_wall(tab, "The Paint Shelf")
  expect score(tab) == Score { rows: 16, par: 8 } and draft(tab) == ""
  tab.reload()
  expect tab.is_visible("Night 2 · The Paint Shelf")
  expect listed_walls(tab)[..2] == ["The Floor: Partway up", "The Paint Shelf: Not climbed"]
  choose_wall(tab, "The Floor")
  tab.click("Hint")
  tab.reload()
  expect score(tab) == Score { rows: 5, words: 1, par: 4, hints: 2, spools: 2 }
  tab.click("Undo word")
  tab.reload()
  expect score(tab) == Score { rows: 6, par: 4, hints: 2 }
}

test "a worse climb leaves the best one on record, and the ending leads to the next night" {
  set_time_limit(2m)
  tab = open_game()
  climb(tab, "wake little puppet")
  drop_climb(tab)
  tab.click("Hint")
  climb(tab, "ake little puppet")
  expect tab.count(css(".earned")) == 2
  tab.click("Next night")
  expect tab.is_visible("Night 2 · The Paint Shelf")
  expect listed_walls(tab)[..2]
    == ["The Floor: ★★★ 3 words, 4 of 4 spools", "The Paint Shelf: Not climbed"]
}

test "a save that's been tampered with goes only as far as the rules allow" {
  tab = open_game()
  save_text = `{"current":"attic","attempts":{"night-1":{"words":["wake","zebra","little"]}}}`
  tab.store(:local, "progress", save_text)
  tab.reload()
  expect score(tab) == Score { rows: 5, words: 1, par: 4, spools: 2 }
}

test "there's still a hint when the saved count is as high as it can go" {
  tab = open_game()
  tab.store(:local, "progress", `{"attempts":{"night-1":{"hints":4294967295}}}`)
  tab.reload()
  tab.click("Hint")
  expect draft(tab) == "W" and score(tab).hints == 4294967295
}

test "keys that are pressed in a dialog don't reach the puppet" {
  tab = open_game()
  spell(tab, "w")
  tab.click(css(".wall-name"))
  spell(tab, "a")
  tab.press("escape")
  expect draft(tab) == "W"
  climb(tab, "ake")
  expect score(tab) == Score { rows: 5, words: 1, par: 4, spools: 2 }
}

// The test letters these walls in native code, as they're pinned, and the page in JavaScript.
test "a saved climb over the spare pegs comes back whole, on every night and some days" {
  set_time_limit(2m)
  tab = open_game()
  for id in nights.map(night => night.id) + ["2027-01-08", "2028-02-29", "9999-12-31"] {
    var wandering = climb_on(id, "")
    for turn in 1..=4 {
      onward = playable_moves(wandering.board, wandering.pose())
        .filter(move => not wandering.board.is_at_top(move.pose))
      wandering.respell(onward[turn * 37 % onward.size].word)
      wandering.play()
    }

    return_to(tab, id, wandering.words())
    expect climbed(tab) == wandering.words().join(" ")
  }
}

test "in a trap, a hint counts and says to undo, after which there is one" {
  set_time_limit(2m)
  tab = open_game()
  return_to(tab, "2029-12-23", ["cow"])
  tab.click("Hint")
  expect remark(tab) == "The puppet can't see a way up from here. Undo a word."
  expect score(tab).hints == 1 and draft(tab) == ""
  tab.click("Undo word")
  tab.click("Hint")
  expect score(tab).hints == 2 and draft(tab).size == 1
  tab.click("Start over")
  expect score(tab).hints == 0
}

test "a climb goes on while storage is full, cleared or unreadable, and is saved once it can be" {
  set_time_limit(2m)
  tab = open_game()
  climb(tab, "ace")
  match each("full", "cleared", "unreadable") {
    "full" => tab.set_storage_full(true)
    "cleared" => tab.store(:local, "progress", none)
    else => tab.store(:local, "progress", "[")
  }

  climb(tab, "hid")
  tab.click("Undo word")
  tab.set_storage_full(false)
  climb(tab, "mine")
  tab.reload()
  expect climbed(tab) == "ace mine"
}

test "looking away from a climb and coming back changes nothing in it" {
  set_time_limit(2m)
  tab = open_game()
  return_to(tab, "night-1", ["wake", "little"])
  tab.click("Hint")
  spell(tab, "u")
  detours: List<(Text, Text)> = [
    ("Mute", "Mute"),
    ("Help", "Got it"),
    ("Start over", "Keep climbing"),
    (css(".wall-name"), "Close"),
    (css(".wall-name"), css(".walls [aria-current=true]")),
  ]
  for (away, back) in detours {
    tab.click(away)
    tab.click(back)
    expect draft(tab) == "PU"
      and score(tab) == Score { rows: 1, words: 2, par: 4, hints: 1, spools: 4 }
  }
}

test "no one click in the panel loses more than a word, partway up or at the top" {
  set_time_limit(3m)
  words = nights[0].wall().verse[..each(2, 3)]
  tab = open_game()
  return_to(tab, "night-1", words)
  for button in tab.texts(css(".panel button:not(.letter):not(.erase):not([disabled])")) {
    return_to(tab, "night-1", words)
    tab.click(button)
    kept = json.decode<Progress>(tab.stored(:local, "progress") else panic("nothing is saved"))
    expect kept.attempt("night-1").words.size >= words.size - 1
  }
}
