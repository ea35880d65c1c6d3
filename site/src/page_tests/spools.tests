// Taking spools, their glow, and each wall's record of them.
import test_tabs { css }
import ./helpers {
  climb, climbed, drop_climb, glowing, listed_walls, open_game, remark, return_to, score, spell,
  spools_at_ending,
}

with test_tabs

test "a screen reader hears where each remaining spool is, and whether it glows" {
  set_time_limit(2m)
  tab = open_game()
  climb(tab, "wake")
  spell(tab, "lip")
  expect tab.name_of(css("canvas")).starts_with(
    "A puppet has reached row 4 of 9. The right foot's spool, on T on row 4, doesn't glow. "
      + "The right hand's spool, on E on row 8, doesn't glow. Lit pegs: "
  )
  return_to(tab, "night-6", [])
  for place in ["L on row 8", "N on row 14", "S on row 20", "A on row 27"] {
    expect tab.name_of(css("canvas")).contains("spool, on {place}, doesn't glow.")
  }
}

test "the glow narrows with the draft, and a limb takes nothing from another's peg" {
  tab = open_game()
  expect glowing(tab) == "left foot, left hand, right foot"
  spell(tab, "c")
  expect glowing(tab) == "left foot"
  tab.press("escape")
  spell(tab, "awe")
  expect remark(tab) == "AWE climbs 1 row." and glowing(tab) == ""
  tab.press("enter")
  expect climbed(tab) == "awe" and score(tab).spools == 0
}

test "the last word takes spools too" {
  tab = open_game()
  climb(tab, "edit")
  spell(tab, "waiter")
  expect remark(tab) == "WAITER reaches the workbench! It takes 1 spool." and score(tab).spools == 1
  tab.press("enter")
  expect score(tab).spools == 2
}

test "an unsuggested word makes no spool glow, but takes one like any other" {
  set_time_limit(2m)
  tab = open_game()
  return_to(tab, "night-2", ["hoe"])
  expect glowing(tab) == "left foot"
  spell(tab, "cretin")
  expect glowing(tab) == ""
  expect remark(tab) == "CRETIN climbs 4 rows. It takes 1 spool."
  tab.press("enter")
  expect score(tab).spools == 1
}

test "the list keeps the most spools of any finish, beside the best stars and words" {
  set_time_limit(2m)
  tab = open_game()
  climb(tab, "wake little")
  expect listed_walls(tab)[0] == "The Floor: Partway up"
  climb(tab, "puppet")
  expect spools_at_ending(tab) == ["4 of 4 spools"]
  expect tab.texts(css(".haul")) == ["4 of 4 spools · The maker wakes: “Welcome home!”"]
  expect tab.name_of(css("canvas")).ends_with("beside its maker, who wakes and greets it.")
  drop_climb(tab)
  climb(tab, "ripe tapir")
  expect spools_at_ending(tab) == ["0 of 4 spools"]
  expect tab.texts(css(".haul")) == ["0 of 4 spools · The maker sleeps on."]
  expect tab.name_of(css("canvas")).contains("who sleeps on. The left foot's spool, on K")
  tab.click("Copy result")
  expect tab.copied()?.ends_with("\n★★★ 2 words, par 4, 0 of 4 spools") == true
  expect listed_walls(tab)[0] == "The Floor: ★★★ 2 words, 4 of 4 spools"
  tab.reload()
  expect listed_walls(tab)[0] == "The Floor: ★★★ 2 words, 4 of 4 spools"
}

test "spools that were taken and never brought home set no record" {
  set_time_limit(2m)
  tab = open_game()
  climb(tab, "wake")
  tab.click("Undo word")
  climb(tab, "ripe tapir")
  expect listed_walls(tab)[0] == "The Floor: ★★★ 2 words, 0 of 4 spools"
}
