// The spools, as the page shows them. The first night's wall is drawn in app.tests.
import test_tabs { css }
import ./playing { climb, draft, glowing, hints, open_game, remark, return_to, spell, spools }

with test_tabs

test "a screen reader hears where each remaining spool is, and whether it glows" {
  set_time_limit(2m)
  tab = open_game()
  climb(tab, "wake")
  spell(tab, "lip")
  expect tab.name_of(css("canvas")).starts_with(
    "A puppet has reached row 4 of 9. The right foot's spool, on T on row 4, doesn't glow. "
      + "The right hand's spool, on E on row 8, doesn't glow. Lit pegs: "
  )
  return_to(tab, "night-6", [])
  for place in ["L on row 8", "N on row 14", "S on row 20", "A on row 27"] {
    expect tab.name_of(css("canvas")).contains("spool, on {place}, doesn't glow.")
  }
}

test "the glow narrows with the draft, and a limb takes nothing from another's peg" {
  tab = open_game()
  expect glowing(tab) == "left foot, left hand, right foot"
  spell(tab, "c")
  expect glowing(tab) == "left foot"
  tab.press("escape")
  spell(tab, "awe")
  expect remark(tab) == "AWE climbs 1 row." and glowing(tab) == ""
  tab.press("enter")
  expect tab.texts(css(".climbed li")) == ["awe"] and spools(tab) == "0 of 4"
}

test "spools count once they're climbed, in every tab, until their words are undone" {
  set_time_limit(2m)
  tab = open_game()
  expect tab.texts(css(".score dt"))[4] == "Spools"
  spell(tab, "wake")
  expect remark(tab) == "WAKE climbs 1 row. It takes 2 spools." and spools(tab) == "0 of 4"
  expect glowing(tab) == "left foot, left hand"
  tab.press("enter")
  expect spools(tab) == "2 of 4"
  climb(tab, "little")
  expect spools(tab) == "4 of 4"
  tab.reload()
  second = open_game()
  expect spools(tab) == "4 of 4" and spools(second) == "4 of 4"
  tab.click("Undo word")
  expect spools(tab) == "2 of 4" and spools(second) == "2 of 4"
  second.click("Start over")
  expect spools(tab) == "0 of 4" and spools(second) == "0 of 4"
}

test "the last word takes spools too" {
  tab = open_game()
  climb(tab, "edit")
  spell(tab, "waiter")
  expect remark(tab) == "WAITER reaches the workbench! It takes 1 spool."
    and spools(tab) == "1 of 4"
  tab.press("enter")
  expect spools(tab) == "2 of 4"
}

test "an unsuggested word makes no spool glow, but takes one like any other" {
  set_time_limit(2m)
  tab = open_game()
  return_to(tab, "night-2", ["hoe"])
  expect glowing(tab) == "left foot"
  spell(tab, "cretin")
  expect glowing(tab) == ""
  expect remark(tab) == "CRETIN climbs 4 rows. It takes 1 spool."
  tab.press("enter")
  expect spools(tab) == "1 of 4"
}

test "off the verse, hints spell a word that takes the glowing spool" {
  set_time_limit(2m)
  tab = open_game()
  return_to(tab, "night-5", [])
  climb(tab, "earn")
  expect glowing(tab) == "left foot" and hints(tab) == "0"
  for _ in 0..5 { tab.click("Hint") }
  expect draft(tab) == "GOUT" and hints(tab) == "4"
  expect remark(tab) == "GOUT leads to the top. Press Climb."
  tab.press("enter")
  expect spools(tab) == "1 of 4"
}
