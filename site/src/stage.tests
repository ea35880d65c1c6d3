import test_tabs { BrowserTab, css, wait }
import ./playing { climb, draft, open_game, remark, spell }

with test_tabs

const plain = "a88054"
const lit = "fff6dc"
const left_hand = "ff8570"
const right_hand = "ffc947"
const left_foot = "55d6b8"
const right_foot = "a9a4ff"

// The first night's room is 1,326 units high and is shown whole, with row 0 at 1,186 from the top.
// The point is to the left of the peg's letter.
fn peg_at(tab: BrowserTab, column: Int, row: Int) -> (F64, F64) {
  box = tab.bounding_box(css("canvas"))
  scale = box.height / 1326.0
  (box.width / 2.0 + F64((column - 6) * 48 - 17) * scale, F64(1186 - row * 84 + 3) * scale)
}

fn peg_color(tab: BrowserTab, column: Int, row: Int) -> Text {
  (x, y) = peg_at(tab, column, row)
  color = tab.color_at(css("canvas"), x, y)
  "{color.r.hex(2)}{color.g.hex(2)}{color.b.hex(2)}"
}

fn tap_peg(tab: BrowserTab, column: Int, row: Int) {
  (x, y) = peg_at(tab, column, row)
  tab.point_at(css("canvas"), x, y)
  tab.pointer_down()
  tab.pointer_up()
}

test "the ghost marks the pegs of a word, and the puppet ends up on those same pegs" {
  tab = open_game()
  holds = [(6, 4), (7, 3), (4, 2), (5, 3)]
  spell(tab, "wake")
  wait(1s)
  expect holds.map(at => peg_color(tab, at.0, at.1))
    == [left_hand, right_hand, left_foot, right_foot]
  expect peg_color(tab, 8, 0) == right_foot
  tab.press("enter")
  wait(3s)
  expect holds.map(at => peg_color(tab, at.0, at.1))
    == [left_hand, right_hand, left_foot, right_foot]
  expect peg_color(tab, 8, 0) == plain
}

test "a peg is lit only if it's the one that its letter would take, and leads to a word" {
  tab = open_game()
  wait(1s)
  expect peg_color(tab, 10, 2) == lit and peg_color(tab, 5, 1) != lit
  spell(tab, "w")
  wait(1s)
  expect peg_color(tab, 7, 3) == lit and peg_color(tab, 4, 4) == lit
  expect peg_color(tab, 8, 4) == plain and peg_color(tab, 10, 2) != lit
  expect tab.name_of(css("canvas"))
    == "A puppet has reached row 3 of 9. Lit pegs: A on row 3, E on row 3, O on row 4."
}

test "tapping a peg types its letter, or says why it can't be taken" {
  tab = open_game()
  tap_peg(tab, 1, 9)
  expect remark(tab) == "That peg is too far for the left hand."
  tap_peg(tab, 9, 3)
  expect remark(tab) == "The right hand is already on that peg."
  tap_peg(tab, 5, 1)
  expect remark(tab) == "The left hand takes the M that's highest."
  tap_peg(tab, 10, 2)
  tap_peg(tab, 11, 3)
  expect remark(tab) == "That would pull the left foot off its peg."
  expect draft(tab) == "M"
}

test "a drag that starts and ends on pegs types nothing" {
  tab = open_game()
  (from, to) = (peg_at(tab, 6, 4), peg_at(tab, 6, 2))
  tab.point_at(css("canvas"), from.0, from.1)
  tab.pointer_down()
  tab.point_at(css("canvas"), to.0, to.1)
  tab.pointer_up()
  expect draft(tab) == ""
}

test "the maker sits up when the puppet arrives, and not before" {
  tab = open_game()

  // Her gray hair comes up to here.
  (column, row) = (8, 13)
  climb(tab, "wake little puppet")
  wait(500ms)
  expect peg_color(tab, column, row) != "ded9d2"
  wait(8s)
  expect peg_color(tab, column, row) == "ded9d2"
}

test "with reduced motion, the puppet is on its pegs at once" {
  tab = open_game()
  tab.set_reduced_motion(true)
  climb(tab, "wake little")
  wait(500ms)
  expect peg_color(tab, 7, 5) == left_foot and peg_color(tab, 8, 0) == plain
}

test "a tall wall can be dragged to see the bench, and typing returns to the puppet" {
  tab = open_game()
  tab.set_reduced_motion(true)
  tab.click(css(".wall-name"))
  tab.click(css(".walls strong", text: "The Paint Shelf"))
  height = tab.bounding_box(css("canvas")).height
  for _ in 0..2 {
    wait(500ms)
    tab.point_at(css("canvas"), 50.0, 10.0)
    tab.pointer_down()
    tab.point_at(css("canvas"), 50.0, height - 10.0)
    tab.pointer_up()
  }

  expect shows_bench(tab)
  spell(tab, "y")
  expect not shows_bench(tab)
}

// A tall wall is shown 1,000 units at a time, and the bench's front is 350 below the ceiling.
fn shows_bench(tab: BrowserTab) -> Bool {
  wait(500ms)
  box = tab.bounding_box(css("canvas"))
  color = tab.color_at(css("canvas"), box.width / 2.0, 0.35 * box.height)
  (color.r, color.g, color.b) == (154, 104, 58)
}
