// Steps in one tab, beside a plain model of when another tab keeps its draft.
import random
import test_tabs { BrowserTab, open_tab }
import ../helpers { choose_wall, climb, climbed, draft, remark, score, spell }

with test_tabs

type Step = hint | climb_on | undo | start_over | redo | visit_another_wall

// The tabs are in two browsers, so that the test chooses which saves each one hears of.
fn open_apart() -> (BrowserTab, BrowserTab) {
  tabs = (open_tab("/", browser: "one"), open_tab("/", browser: "other"))
  for tab in [tabs.0, tabs.1] { tab.set_frame_rate(1) }
  tabs
}

fn pass_save(from: BrowserTab, to: BrowserTab) {
  to.store(:local, "progress", from.stored(:local, "progress"))
}

// Returns false if the step can't be taken now. No climb goes past WAKE.
fn take_step(tab: BrowserTab, step: Step) -> Bool {
  match step {
    :hint => press_if_enabled(tab, "Hint")
    :undo => press_if_enabled(tab, "Undo word")
    :start_over => press_if_enabled(tab, "Start over")
    :redo => press_if_enabled(tab, "Redo")
    :climb_on => {
      if climbed(tab) != "" { return false }
      tab.press("escape")
      climb(tab, "wake")
      true
    }
    :visit_another_wall => {
      choose_wall(tab, "The Paint Shelf")
      for button in ["Hint", "Start over"] { tab.click(button) }
      choose_wall(tab, "The Floor")
      true
    }
  }
}

fn press_if_enabled(tab: BrowserTab, button: Str) -> Bool {
  if tab.is_disabled(button) { return false }
  tab.click(button)
  true
}

// A word is spelled in `tab`, which then hears just the outcome of the steps that `other` takes.
fn expect_draft_to_follow(tab: BrowserTab, other: BrowserTab, is_hinted: Bool, steps: [Step]) {
  tab.press("escape")
  spell(tab, if climbed(tab) == "" { "wake" } else { "little" })
  if is_hinted {
    tab.click("Hint")
    pass_save(tab, other)
  }

  (spelled, said, words) = (draft(tab), remark(tab), climbed(tab))
  expect spelled != "" and said.ends_with("Press Climb.") == is_hinted
  var has_started_over = false
  for step in steps {
    if take_step(other, step) and step == :start_over { has_started_over = true }
  }

  pass_save(other, tab)
  expect score(tab).hints == score(other).hints and climbed(tab) == climbed(other)
  if has_started_over or climbed(other) != words {
    expect draft(tab) == "" and not remark(tab).ends_with("Press Climb.")
  } else {
    expect draft(tab) == spelled and remark(tab) == said
  }
}

// A run takes seconds in Chromium, so there are only a few. Each begins a round with every step.
test "a draft and Hint's answer go just when another tab starts over or moves the puppet" {
  set_time_limit(4m)
  var rng = random.new(each(1, 2, 3)), openings: List<Step> = Step.all[..] + Step.all
  rng.shuffle(edit openings)
  (tab, other) = open_apart()
  for opening in openings {
    var steps: List<Step> = [opening]
    steps.append(rng.sample(Step.all, rng.below(3)))
    expect_draft_to_follow(tab, other, rng.below(2) == 0, steps)
  }
}

test "a tab that slept through Start over loses its draft, though the climb looks as it did" {
  set_time_limit(2m)
  (tab, other) = open_apart()
  expect_draft_to_follow(tab, other, false, [:hint, :start_over])
  expect_draft_to_follow(tab, other, true, [:start_over, :redo])
  expect_draft_to_follow(tab, other, true, [:start_over, :hint])
  expect_draft_to_follow(tab, other, false, [:climb_on])
  expect_draft_to_follow(tab, other, true, [:start_over, :hint, :climb_on])
}
