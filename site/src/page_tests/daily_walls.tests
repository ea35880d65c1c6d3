// Which of the earlier days' walls there's a way back to.
import clock { FakeClock }
import test_tabs { BrowserTab, wait }
import ./helpers { Score, choose_wall, climb, listed_walls, open_game, score, spell }

with test_tabs, Clock = FakeClock { ms: 1_799_366_100_000 }

fn come_back_next_day(tab: BrowserTab) {
  tab.hide()
  wait(5m)
  tab.show()
  tab.reload()
}

test "an earlier day's wall stays in the list when its only word is dropped" {
  set_time_limit(2m)
  tab = open_game()
  choose_wall(tab, "2027-01-07")
  climb(tab, "clever")
  expect score(tab) is Score { rows: 18, words: 1, .. }
  come_back_next_day(tab)
  tab.click(each("Start over", "Undo word"))
  choose_wall(tab, "The Floor")
  tab.reload()
  expect listed_walls(tab)[7..] == ["2027-01-08: Not climbed", "2027-01-07: Not climbed"]
  choose_wall(tab, "2027-01-07")
  expect score(tab) == Score { rows: 21, par: 9 }
}

test "a wall that was only typed on goes when its day ends, even if the word was refused" {
  set_time_limit(2m)
  tab = open_game()
  choose_wall(tab, "2027-01-07")
  spell(tab, "cl")
  if each(false, true) { tab.press("enter") }
  choose_wall(tab, "The Floor")
  come_back_next_day(tab)
  expect listed_walls(tab)[7..] == ["2027-01-08: Not climbed"]
}

test "a wall where Hint was pressed stays in the list, with its count" {
  set_time_limit(2m)
  tab = open_game()
  choose_wall(tab, "2027-01-07")
  tab.click("Hint")
  choose_wall(tab, "The Floor")
  come_back_next_day(tab)
  expect listed_walls(tab)[7..] == ["2027-01-08: Not climbed", "2027-01-07: Not climbed"]
  choose_wall(tab, "2027-01-07")
  expect score(tab).hints == 1
}

test "a wall that the older page dropped from the list comes back, in its place" {
  set_time_limit(2m)
  tab = open_game()
  attempts = `"2027-01-05":{"words":[],"hints":0},"2027-01-06":{"words":["any"],"hints":0}`
  tab.store(:local, "progress", "\{\"attempts\":\{{attempts}\}\}")
  tab.reload()
  expect listed_walls(tab)[7..]
    == ["2027-01-07: Not climbed", "2027-01-06: Partway up", "2027-01-05: Not climbed"]
}
