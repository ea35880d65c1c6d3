// Today's wall, what changes at midnight, and which earlier days' walls there's a way back to.
import clock { FakeClock }
import test_tabs { BrowserTab, css, open_blank_tab, wait }
import time
import ../rules/levels { daily }
import ../rules/samples { wall_of }
import ./helpers { Score, choose_wall, climb, listed_walls, open_game, return_to, score, spell }

with test_tabs

test "today's wall is named for the date, and its verse climbs it" {
  set_time_limit(2m)
  tab = open_blank_tab()
  tab.set_time_zone("UTC")
  tab.visit("/")
  today = time.date(Clock.now())
  choose_wall(tab, "{today}")
  climb(tab, daily(today).recipe.verse)
  expect tab.is_visible("Home in 6 words") and tab.count(css(".onward button")) == 1
}

// It's half past eleven at night there, on 2027-02-28.
fn open_before_midnight() -> BrowserTab {
  tab = open_blank_tab()
  tab.set_time_zone("Pacific/Marquesas")
  tab.set_frame_rate(4)
  tab.visit("/")
  tab
}

fn pass_midnight(tab: BrowserTab) {
  tab.hide()
  wait(31m)
  tab.show()
}

test "a daily wall that was left partway up can still be finished the next day" {
  set_time_limit(2m)
  tab = open_before_midnight()
  verse = daily(time.Date { year: 2027, month: 2, day: 28 }).wall().verse
  choose_wall(tab, "2027-02-28")
  climb(tab, verse[0])
  pass_midnight(tab)
  choose_wall(tab, "2027-03-01")
  expect listed_walls(tab)[7..] == ["2027-03-01: Not climbed", "2027-02-28: Partway up"]
  choose_wall(tab, "2027-02-28")
  climb(tab, verse[1..].join(" "))
  expect listed_walls(tab)[7..]
    == ["2027-03-01: Not climbed", "2027-02-28: ★★★ 6 words, 4 of 4 spools"]
}

test "every screen that's left open overnight leads to the new day's wall" {
  set_time_limit(2m)
  (id, is_choosing) = each(("night-7", false), ("2027-02-28", false), ("night-1", true))
  tab = open_before_midnight()
  return_to(tab, id, wall_of(id).verse)
  if is_choosing { tab.click(css(".wall-name")) }
  pass_midnight(tab)
  tab.click(if is_choosing { css(".walls small", text: "Daily wall") } else { "Today's wall" })
  expect tab.texts(css(".wall-name")) == ["Daily wall · 2027-03-01"]
}

// That's on 2027-01-07.
fn five_to_midnight() -> FakeClock { FakeClock { ms: 1_799_366_100_000 } }

fn come_back_next_day(tab: BrowserTab) {
  tab.hide()
  wait(5m)
  tab.show()
  tab.reload()
}

test "an earlier day's wall stays in the list when its only word is dropped"
    with Clock = five_to_midnight() {
  set_time_limit(2m)
  tab = open_game()
  choose_wall(tab, "2027-01-07")
  climb(tab, "clever")
  expect score(tab) is Score { rows: 18, words: 1, .. }
  come_back_next_day(tab)
  tab.click(each("Start over", "Undo word"))
  choose_wall(tab, "The Floor")
  tab.reload()
  expect listed_walls(tab)[7..] == ["2027-01-08: Not climbed", "2027-01-07: Not climbed"]
  choose_wall(tab, "2027-01-07")
  expect score(tab) == Score { rows: 21, par: 9 }
}

test "a wall that was only typed on goes when its day ends, even if the word was refused"
    with Clock = five_to_midnight() {
  set_time_limit(2m)
  tab = open_game()
  choose_wall(tab, "2027-01-07")
  spell(tab, "cl")
  if each(false, true) { tab.press("enter") }
  choose_wall(tab, "The Floor")
  come_back_next_day(tab)
  expect listed_walls(tab)[7..] == ["2027-01-08: Not climbed"]
}

test "a wall where Hint was pressed stays in the list, with its count"
    with Clock = five_to_midnight() {
  set_time_limit(2m)
  tab = open_game()
  choose_wall(tab, "2027-01-07")
  tab.click("Hint")
  choose_wall(tab, "The Floor")
  come_back_next_day(tab)
  expect listed_walls(tab)[7..] == ["2027-01-08: Not climbed", "2027-01-07: Not climbed"]
  choose_wall(tab, "2027-01-07")
  expect score(tab).hints == 1
}

test "a wall that the older page dropped from the list comes back, in its place"
    with Clock = five_to_midnight() {
  set_time_limit(2m)
  tab = open_game()
  attempts = `"2027-01-05":{"words":[],"hints":0},"2027-01-06":{"words":["any"],"hints":0}`
  tab.store(:local, "progress", "\{\"attempts\":\{{attempts}\}\}")
  tab.reload()
  expect listed_walls(tab)[7..]
    == ["2027-01-07: Not climbed", "2027-01-06: Partway up", "2027-01-05: Not climbed"]
}
