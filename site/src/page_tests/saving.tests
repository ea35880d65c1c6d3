// What outlasts a reload, and opening a save that's old or damaged.
import test_tabs
import ../rules/levels { nights }
import ../rules/samples { climb_on }
import ../rules/search { playable_moves }
import ./helpers {
  Score, choose_wall, climb, climbed, draft, listed_walls, open_game, remark, return_to,
  save_before_spools, score, spell, spools_at_ending,
}

with test_tabs

test "a climb and its hints outlast a reload, and a visit to another wall" {
  set_time_limit(2m)
  tab = open_game()
  tab.click("Hint")
  climb(tab, "ake")
  spell(tab, "li")
  choose_wall(tab, "The Paint Shelf")
  expect score(tab) == Score { rows: 16, par: 8 } and draft(tab) == ""
  tab.reload()
  expect tab.is_visible("Night 2 · The Paint Shelf")
  expect listed_walls(tab)[..2] == ["The Floor: Partway up", "The Paint Shelf: Not climbed"]
  choose_wall(tab, "The Floor")
  tab.click("Hint")
  tab.reload()
  expect score(tab) == Score { rows: 5, words: 1, par: 4, hints: 2, spools: 2 }
  tab.click("Undo word")
  tab.reload()
  expect score(tab) == Score { rows: 6, par: 4, hints: 2 }
}

test "a half-spelled word isn't saved, though its hint is" {
  tab = open_game()
  tab.click("Hint")
  spell(tab, "a")
  expect draft(tab) == "WA"
  tab.reload()
  expect draft(tab) == "" and score(tab).hints == 1
}

// The test letters these walls in native code, as they're pinned, and the page in JavaScript.
test "a saved climb over the spare pegs comes back whole, on every night and some days" {
  set_time_limit(2m)
  tab = open_game()
  for id in nights.map(night => night.id) + ["2027-01-08", "2028-02-29", "9999-12-31"] {
    var wandering = climb_on(id, "")
    for turn in 1..=4 {
      onward = playable_moves(wandering.board, wandering.pose())
        .filter(move => not wandering.board.is_at_top(move.pose))
      wandering.respell(onward[turn * 37 % onward.size].word)
      wandering.play()
    }

    return_to(tab, id, wandering.words())
    expect climbed(tab) == wandering.words().join(" ")
  }
}

test "a save that's been tampered with goes only as far as the rules allow" {
  tab = open_game()
  save_text = `{"current":"attic","attempts":{"night-1":{"words":["wake","zebra","little"]}}}`
  tab.store(:local, "progress", save_text)
  tab.reload()
  expect score(tab) == Score { rows: 5, words: 1, par: 4, spools: 2 }
}

test "a climb goes on from a save that was cut short, and no other tab is blamed" {
  set_time_limit(2m)
  tab = open_game()
  save_text = `{"attempts":{"night-1":{"words":["wake","zebra","little"],"hints":1}}}`
  tab.store(:local, "progress", save_text, is_heard: false)
  tab.reload()
  expect score(tab) == Score { rows: 5, words: 1, par: 4, hints: 1, spools: 2 }
  climb(tab, "little")
  expect remark(tab) == "Pick a lit letter for the left foot."
  expect not tab.screen().contains("another tab")
  tab.reload()
  expect score(tab) == Score { rows: 1, words: 2, par: 4, hints: 1, spools: 4 }
}

fn save_with(attempt: Str) -> Text {
  `{"current":"night-1","attempts":{"night-1":` + attempt + `},"bests":{}}`
}

test "a save counts each Start over, and Redo doesn't lower that count" {
  set_time_limit(2m)
  tab = open_game()
  opened = save_with(`{"words":["wake"],"hints":2,"restarts":3}`)
  tab.store(:local, "progress", opened, is_heard: false)
  tab.reload()
  expect score(tab) == Score { rows: 5, words: 1, par: 4, hints: 2, spools: 2 }
  tab.click("Start over")
  expect tab.stored(:local, "progress") == save_with(`{"words":[],"hints":0,"restarts":4}`)
  tab.click("Redo")
  expect tab.stored(:local, "progress") == save_with(`{"words":["wake"],"hints":2,"restarts":4}`)
}

test "a climb goes on while storage is full, cleared or unreadable, and is saved once it can be" {
  set_time_limit(2m)
  tab = open_game()
  climb(tab, "ace")
  match each("full", "cleared", "unreadable") {
    "full" => tab.set_storage_full(true)
    "cleared" => tab.store(:local, "progress", none)
    else => tab.store(:local, "progress", "[")
  }

  climb(tab, "hid")
  tab.click("Undo word")
  tab.set_storage_full(false)
  climb(tab, "mine")
  tab.reload()
  expect climbed(tab) == "ace mine"
}

test "an older save opens with its spools, and its result gains them once that wall is opened" {
  set_time_limit(2m)
  tab = open_game()
  tab.store(:local, "progress", save_before_spools("night-7"), is_heard: false)
  tab.reload()
  expect score(tab) == Score { rows: 25, words: 4, par: 15, spools: 1 }
  expect listed_walls(tab)[0] == "The Floor: ★★★ 2 words"
  choose_wall(tab, "The Floor")
  expect spools_at_ending(tab) == ["2 of 4 spools"]
  expect listed_walls(tab)[0] == "The Floor: ★★★ 2 words, 2 of 4 spools"
}

test "an older finish that the page opens on is recorded before it can be undone" {
  set_time_limit(2m)
  tab = open_game()
  tab.store(:local, "progress", save_before_spools("night-1"), is_heard: false)
  tab.reload()
  tab.click("Undo word")
  tab.reload()
  expect listed_walls(tab)[0] == "The Floor: ★★★ 2 words, 2 of 4 spools"
}
