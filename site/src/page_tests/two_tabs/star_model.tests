// Shuffled steps in two tabs, beside a plain model of the words, Redo and the star for no hints.
import random
import test_tabs { BrowserTab, css }
import ../helpers { climb, climbed, drop_climb, listed_walls, open_game, score, spell }

with test_tabs

type Step = hint | confirm | climb_on | undo | start_over | redo | reload | change_tab

// A run takes seconds in Chromium, so there are only a few. Each has every kind of step twice.
fn shuffled_steps(seed: Int) -> List<Step> {
  var steps: List<Step> = Step.all[..] + Step.all, rng = random.new(seed)
  rng.shuffle(edit steps)
  steps
}

test "whatever is done in two tabs, the star says whether Hint was pressed" {
  set_time_limit(4m)

  // Few shuffles have anything to redo when they come to it, so the last four were picked for that.
  steps = shuffled_steps(each(1, 2, 3, 4, 54, 74, 143, 211))
  (verse, tabs) = (["wake", "little", "puppet"], [open_game(), open_game()])
  var turn = 0, words = 0, was_pressed = false

  // For each tab, how things stood before each press that Redo can take back.
  var earlier = List.filled(2, List<(Int, Bool)>())
  for step in steps {
    tab = tabs[turn]
    before = (words, was_pressed)
    match step {
      :hint | :confirm => {
        if step == :confirm { respell(tab, verse[words]) }
        tab.click("Hint")
        was_pressed = true
      }
      :climb_on => if words < 2 {
        respell(tab, verse[words])
        tab.press("enter")
        words += 1
        earlier[turn].clear()
      }
      :undo => if words > 0 {
        tab.click("Undo word")
        words -= 1
        earlier[turn].push(before)
      }
      :start_over => if words > 0 or was_pressed {
        if words > 1 { drop_climb(tab) } else { tab.click("Start over") }
        words = 0
        was_pressed = false
        earlier[turn].push(before)
      }
      :redo => if earlier[turn].pop() is some((had_words, had_hint)) {
        tab.click("Redo")
        words = had_words
        was_pressed = was_pressed or had_hint
      }
      :reload => {
        tab.reload()
        earlier[turn].clear()
      }
      :change_tab => turn = 1 - turn
    }

    if words != before.0 or (before.1 and not was_pressed) { earlier[1 - turn].clear() }
    for i, tab_shown in tabs {
      expect (score(tab_shown).hints != 0) == was_pressed
      expect climbed(tab_shown) == verse[..words].join(" ")
      expect tab_shown.is_disabled("Redo") == earlier[i].is_empty()
    }
  }

  tabs[turn].press("escape")
  climb(tabs[turn], verse[words..].join(" "))
  expect tabs[turn].texts(css(".earned span")).has("No hints") == not was_pressed
  stars = if was_pressed { "★★☆" } else { "★★★" }
  expect listed_walls(tabs[turn])[0] == "The Floor: {stars} 3 words, 4 of 4 spools"
}

fn respell(tab: BrowserTab, word: Str) {
  tab.press("escape")
  spell(tab, word)
}
