// The canvas: what's drawn on it, tapping its pegs, and looking along a tall wall.
import test_tabs { BrowserTab, css, open_blank_tab, wait }
import ../rules/pose { Limb, Pose, Spot }
import ../rules/samples { wall_of }
import ../rules/sketches
import ./helpers { choose_wall, climb, draft, open_game, remark, spell }

with test_tabs

const ink = "2b1a12"
const plain = "a88054"
const pine = "ecc48e"
const white = "ffffff"
const lit = "fff6dc"
const left_hand = "ff8570"
const right_hand = "ffc947"
const left_foot = "55d6b8"
const right_foot = "a9a4ff"

// Where the wall should be on the canvas. It's worked out without the page's Camera, so that a
// mistake there fails these tests. `scale` is the pixels for each of the wall's units, and `middle`
// is the height above row 0 that's at the middle of the canvas.
type Projection { width: F64, height: F64, scale: F64, middle: F64 }

fn Projection.new(tab: BrowserTab, units_shown: F64, middle: F64) -> Projection {
  box = tab.bounding_box(css("canvas"))
  Projection { width: box.width, height: box.height, scale: box.height / units_shown, middle }
}

// The pixel for a point that's measured from the bottom left peg. The wall is 576 units wide.
fn Projection.pixel(self, across: Int, up: Int) -> (F64, F64) {
  (@width / 2.0 + F64(across - 288) * @scale, @height / 2.0 - (F64(up) - @middle) * @scale)
}

// The first night's room is shown whole, from 140 units below row 0 to 1,186 above it.
fn first_night(tab: BrowserTab) -> Projection { Projection(tab, 1326.0, 523.0) }

// The point is on the first night's wall, to the left of the peg's letter.
fn peg_at(tab: BrowserTab, column: Int, row: Int) -> (F64, F64) {
  first_night(tab).pixel(column * 48 - 17, row * 84 - 3)
}

fn peg_color(tab: BrowserTab, column: Int, row: Int) -> Text {
  color_at(tab, peg_at(tab, column, row))
}

fn color_at(tab: BrowserTab, pixel: (F64, F64)) -> Text {
  color = tab.color_at(css("canvas"), pixel.0, pixel.1)
  "{color.r.hex(2)}{color.g.hex(2)}{color.b.hex(2)}"
}

fn tap_peg(tab: BrowserTab, column: Int, row: Int) {
  (x, y) = peg_at(tab, column, row)
  tab.point_at(css("canvas"), x, y)
  tab.pointer_down()
  tab.pointer_up()
}

test "the ghost marks the pegs of a word, and the puppet ends up on those same pegs" {
  tab = open_game()
  holds = [(6, 4), (7, 3), (4, 2), (5, 3)]
  wait(1s)
  expect peg_color(tab, 8, 0) == right_foot
  spell(tab, "wake")
  wait(1s)
  expect holds.map(at => peg_color(tab, at.0, at.1))
    == [left_hand, right_hand, left_foot, right_foot]

  // The puppet's boot has receded behind its peg.
  expect peg_color(tab, 8, 0) == plain
  tab.press("enter")
  wait(3s)
  expect holds.map(at => peg_color(tab, at.0, at.1))
    == [left_hand, right_hand, left_foot, right_foot]
  expect peg_color(tab, 8, 0) == plain
}

// The colors along a line on the first night's wall, which runs 32 units right from a point.
fn colors_from(tab: BrowserTab, across: Int, up: Int) -> List<Text> {
  projection = first_night(tab)
  List.filled_by(17, i => color_at(tab, projection.pixel(across + 2 * i, up)))
}

// What's drawn under the E on row 8, where the right hand's spool hangs.
fn high_spool(tab: BrowserTab) -> Text {
  wait(500ms)
  (middle, flange) = (colors_from(tab, 452, 626), colors_from(tab, 464, 612))
  body = if flange.has(pine) { "spool" } else if middle.has(ink) { "outline" } else { "nothing" }
  if body == "spool" { expect middle.has(right_hand) }
  if middle.has(white) { "{body} with rays" } else { body }
}

test "a spool is drawn under its peg, glows, is previewed, and is put back by an undo" {
  set_time_limit(2m)
  tab = open_game()
  tab.set_reduced_motion(true)
  expect high_spool(tab) == "spool"
  climb(tab, "wake")
  expect high_spool(tab) == "spool with rays"
  spell(tab, "little")
  expect high_spool(tab) == "outline with rays"
  tab.press("enter")
  climb(tab, "puppet")
  expect high_spool(tab) == "nothing"
  for _ in 0..2 { tab.click("Undo word") }
  expect high_spool(tab) == "spool with rays"
  for _ in 0..2 { tab.click("Redo") }
  expect high_spool(tab) == "nothing"
}

test "the puppet wears a spool on its forearm only if it has taken it" {
  set_time_limit(2m)
  (words, has_spool) = each(("wake little puppet", true), ("ripe tapir", false))
  tab = open_game()
  tab.set_reduced_motion(true)
  climb(tab, words)
  wait(500ms)
  arm = [1018, 1021, 1024].flat_map(up => colors_from(tab, 24, up))
  expect arm.has(left_hand) == has_spool and (has_spool or arm.has(pine))
}

test "a peg is lit only if it's the one that its letter would take, and leads to a word" {
  tab = open_game()
  wait(1s)
  expect peg_color(tab, 10, 2) == lit and peg_color(tab, 5, 1) != lit
  spell(tab, "w")
  wait(1s)
  expect peg_color(tab, 7, 3) == lit and peg_color(tab, 4, 4) == lit
  expect peg_color(tab, 8, 4) == plain and peg_color(tab, 10, 2) != lit
  expect tab.name_of(css("canvas"))
    == "A puppet has reached row 3 of 9. The left foot's spool, on K on row 2, glows. "
      + "The left hand's spool, on W on row 4, glows. "
      + "The right foot's spool, on T on row 4, glows. "
      + "The right hand's spool, on E on row 8, doesn't glow. "
      + "Lit pegs: A on row 3, E on row 3, O on row 4."
}

test "a peg that leads only to an unsuggested word isn't lit or read out, and can still be tapped" {
  set_time_limit(2m)
  tab = open_game()
  spell(tab, "cre")
  wait(1s)
  expect peg_color(tab, 6, 0) == lit and peg_color(tab, 12, 0) == plain
  expect tab.name_of(css("canvas")).ends_with("Lit pegs: E on row 0, M on row 2, P on row 2.")
  tap_peg(tab, 12, 0)
  expect draft(tab) == "CRET"
}

test "tapping a peg types its letter, or says why it can't be taken" {
  tab = open_game()
  tap_peg(tab, 1, 9)
  expect remark(tab) == "That peg is too far for the left hand."
  tap_peg(tab, 9, 3)
  expect remark(tab) == "The right hand is already on that peg."
  tap_peg(tab, 5, 1)
  expect remark(tab) == "The left hand takes the M that's highest."
  tap_peg(tab, 10, 2)
  tap_peg(tab, 11, 3)
  expect remark(tab) == "That would pull the left foot off its peg."
  expect draft(tab) == "M"
}

test "a drag that starts and ends on pegs types nothing" {
  tab = open_game()
  (from, to) = (peg_at(tab, 6, 4), peg_at(tab, 6, 2))
  tab.point_at(css("canvas"), from.0, from.1)
  tab.pointer_down()
  tab.point_at(css("canvas"), to.0, to.1)
  tab.pointer_up()
  expect draft(tab) == ""
}

test "a right click on a peg types nothing" {
  tab = open_game()
  (x, y) = peg_at(tab, 6, 4)
  tab.point_at(css("canvas"), x, y)
  tab.right_click(css("canvas"))
  expect draft(tab) == ""
  tap_peg(tab, 6, 4)
  expect draft(tab) == "W"
}

test "the maker sits up when the puppet arrives with her spools, and not before" {
  tab = open_game()

  // Her gray hair comes up to here.
  (column, row) = (8, 13)
  climb(tab, "wake little puppet")
  wait(500ms)
  expect peg_color(tab, column, row) != "ded9d2"
  wait(8s)
  expect peg_color(tab, column, row) == "ded9d2"
}

test "the maker greets a puppet with all four spools, and sleeps on for one with fewer" {
  set_time_limit(3m)
  (words, is_awake) = each(("wake little puppet", true), ("edit waiter", false))
  has_reduced_motion = each(false, true)
  tab = open_game()
  climb(tab, words)
  for _ in 0..2 {
    tab.set_reduced_motion(has_reduced_motion)
    wait(if has_reduced_motion { 500ms } else { 8s })

    // These are her hair, and the margin above her greeting.
    expect (peg_color(tab, 8, 13) == "ded9d2") == is_awake
    (x, y) = peg_at(tab, 3, 14)
    expect (color_at(tab, (x, y + 7.0)) == "fff6e0") == is_awake
    tab.reload()
    tab.set_frame_rate(4)
  }
}

test "with reduced motion, the puppet is on its pegs at once" {
  tab = open_game()
  tab.set_reduced_motion(true)
  climb(tab, "wake little")
  wait(500ms)
  expect peg_color(tab, 7, 5) == left_foot and peg_color(tab, 8, 0) == plain
}

test "a tall wall can be dragged to see the bench, and typing returns to the puppet" {
  tab = open_game()
  tab.set_reduced_motion(true)
  choose_wall(tab, "The Paint Shelf")
  height = tab.bounding_box(css("canvas")).height
  for _ in 0..2 {
    wait(500ms)
    tab.point_at(css("canvas"), 50.0, 10.0)
    tab.pointer_down()
    tab.point_at(css("canvas"), 50.0, height - 10.0)
    tab.pointer_up()
  }

  expect shows_bench(tab)
  spell(tab, "y")
  expect not shows_bench(tab)
}

// A tall wall is shown 1,000 units at a time, and the bench's front is 350 below the ceiling.
fn shows_bench(tab: BrowserTab) -> Bool {
  wait(500ms)
  box = tab.bounding_box(css("canvas"))
  color = tab.color_at(css("canvas"), box.width / 2.0, 0.35 * box.height)
  (color.r, color.g, color.b) == (154, 104, 58)
}

table Device | width: Int | height: Int | pixel_ratio: F64 | units_shown: F64 {
  desktop    | 1280       | 800         | 1.0              | 1000.0
  phone      | 360        | 700         | 3.0              | 700.0
}

// A tall wall on some device, and the height that should be at the middle of its canvas.
type Visit { tab: BrowserTab, device: Device, top_row: Int, middle: F64 = 0.0 }

fn Visit.new(device: Device, id: Str, top_row: Int) -> Visit {
  tab = open_blank_tab()
  if device == :phone { tab.add_touch_screen() }
  tab.resize(device.width, device.height, pixel_ratio: device.pixel_ratio)
  tab.set_frame_rate(4)
  tab.visit("/")
  tab.store(:local, "progress", "\{\"current\":\"{id}\"}")
  tab.reload()
  Visit { tab, device, top_row }
}

// The view should rest 70 above the chest, and go neither under the floor nor over the ceiling.
fn Visit.look_at(edit self, pose: Pose) {
  half = @device.units_shown / 2.0
  @middle = F64(pose.holds.chest_y() + 70).clamp(half - 140.0, F64(@top_row * 84 + 430) - half)
}

fn Visit.projection(self) -> Projection { Projection(@tab, @device.units_shown, @middle) }

fn Visit.color(self, across: Int, up: Int) -> Text {
  color_at(@tab, @projection().pixel(across, up))
}

// The point is just above the peg's letter.
fn Visit.peg_color(self, spot: Spot) -> Text { @color(spot.x(), spot.y() + 16) }

fn Visit.shows(self, pose: Pose) {
  expect Limb.all.map(limb => @peg_color(pose.holds.spot(limb)))
    == [left_hand, right_hand, left_foot, right_foot]
}

// Presses a peg, and lets go some units further down.
fn Visit.press(self, spot: Spot, pull: Int = 0) {
  projection = @projection()
  (from, to) = (projection.pixel(spot.x(), spot.y()), projection.pixel(spot.x(), spot.y() - pull))
  if @device == :phone {
    @tab.finger_down(css("canvas"), from.0, from.1)
    if pull != 0 { @tab.finger_move(css("canvas"), to.0, to.1) }
    @tab.finger_up()
  } else {
    @tab.point_at(css("canvas"), from.0, from.1)
    @tab.pointer_down()
    if pull != 0 { @tab.point_at(css("canvas"), to.0, to.1) }
    @tab.pointer_up()
  }
}

test "a tall wall is climbed by tapping lit pegs, and each limb is drawn on its own" {
  set_time_limit(4m)
  (device, id) = each((Device.desktop, "2027-01-08"), (Device.phone, "night-2"))
  wall = wall_of(id)
  var visit = Visit(device, id, wall.board.top_row), pose = Pose.start()
  visit.tab.set_reduced_motion(true)
  for word in wall.verse {
    wait(300ms)
    visit.look_at(pose)
    visit.shows(pose)
    for letter in word.bytes {
      limb = pose.next
      pose = wall.board.step(pose, letter) else panic("the verse is out of reach")
      peg = pose.holds.spot(limb)
      expect visit.peg_color(peg) == lit
      visit.press(peg)
      wait(300ms)
      visit.look_at(pose)
      expect visit.peg_color(peg) == [left_hand, right_hand, left_foot, right_foot][Int(limb)]
    }

    expect draft(visit.tab) == word.upper_ascii()
    if device == :phone { visit.tab.tap("Climb") } else { visit.tab.click("Climb") }
  }

  expect visit.tab.is_visible("Home in {wall.verse.size} words")
}

// Four words up the last night, the puppet holds the pegs in brackets. Its chest is at row 11.
//
//     . . . K . P . M . . . . .    row 15
//     F . . . . . . . T . L . G
//     . . . . . . .(H). E . U .
//     . . . . . . . . H . R . I
//     . . . P . L . P . . .(W).
//     S . . . . . D .(I).(T). B    row 10
fn partway_up(device: Device) -> Visit {
  var visit = Visit(device, "night-7", 38)
  climb(visit.tab, "she fell asleep with")
  wait(8s)
  visit.middle = 11.0 * 84.0 + 70.0
  visit
}

test "the view glides after the puppet and then its ghost, whose own limbs are drawn" {
  set_time_limit(2m)
  var visit = partway_up(each(Device.desktop, Device.phone))
  expect [(7, 13), (11, 11), (8, 10), (10, 10)].map(
    at => visit.peg_color(sketches.at(u8(at.0), u8(at.1)))
  ) == [left_hand, right_hand, left_foot, right_foot]
  spell(visit.tab, "the")
  wait(3s)
  visit.middle = 13.0 * 84.0 + 70.0

  // These are the ghost's right forearm and left thigh, clear of the pegs and of its spool.
  expect visit.color(438, 1186) == right_hand and visit.color(333, 1023) == left_foot
  visit.tab.press("enter")
  wait(3s)
  expect visit.color(438, 1186) != right_hand and visit.color(333, 1023) != left_foot
}

// Whether a line across the letter's lower half meets ink that nothing has washed out.
fn Visit.has_clear_letter(self, spot: Spot) -> Bool {
  List.filled_by(21, i => i - 10).any(across => @color(spot.x() + across, spot.y() - 5) == ink)
}

test "during a draft the puppet recedes, and the ghost's four pegs are marked and can be read" {
  set_time_limit(2m)
  var visit = partway_up(each(Device.desktop, Device.phone))

  // This is the puppet's jacket.
  expect visit.color(418, 944) == "c23b34"
  spell(visit.tab, "th")
  wait(3s)
  visit.middle = 12.25 * 84.0 + 70.0
  expect visit.color(418, 944) != "c23b34"
  held = [sketches.at(7, 13), sketches.at(8, 14), sketches.at(8, 12), sketches.at(10, 10)]
  expect held.map(spot => visit.peg_color(spot)) == [left_hand, right_hand, left_foot, right_foot]

  // The E is lit, the W has a ring and the I has neither. The puppet is on the last two.
  for spot in held[..] + [sketches.at(9, 13), sketches.at(11, 11), sketches.at(8, 10)] {
    expect visit.has_clear_letter(spot)
  }
}

test "after a drag, a tap takes the peg that's now under it" {
  set_time_limit(2m)
  var visit = partway_up(each(Device.desktop, Device.phone))
  peg = sketches.at(8, 14)
  visit.press(peg, pull: 168)
  wait(1s)
  visit.middle += 168.0
  expect draft(visit.tab) == "" and visit.peg_color(peg) == lit

  // Before the drag, there was an H here.
  visit.press(peg)
  expect draft(visit.tab) == "T"
}

type Means = drag | wheel | arrows | arrows_on_a_button

// Moves the view by two rows.
fn Visit.scout(self, means: Means, is_upward: Bool) {
  Projection { height, scale, .. } = @projection()
  pixels = (if is_upward { 168.0 } else { -168.0 }) * scale
  arrow = if is_upward { "up" } else { "down" }
  match means {
    :drag => {
      @tab.point_at(css("canvas"), 50.0, height / 2.0)
      @tab.pointer_down()
      @tab.point_at(css("canvas"), 50.0, height / 2.0 + pixels)
      @tab.pointer_up()
    }
    :wheel => @tab.scroll_by(css("canvas"), 0.0, -pixels)
    :arrows => @tab.press(arrow)
    :arrows_on_a_button => @tab.press_in("Hint", arrow)
  }
}

test "a drag, the wheel and the arrows all look as far as the bench, and straight back down" {
  set_time_limit(3m)
  means = each(Means.all)
  var visit = Visit(:desktop, "night-2", 19)
  visit.tab.set_reduced_motion(true)
  expect not shows_bench(visit.tab)

  // The ceiling is seven moves from the floor, so the last three here have nowhere to go.
  for _ in 0..10 { visit.scout(means, is_upward: true) }
  expect shows_bench(visit.tab)
  for _ in 0..7 { visit.scout(means, is_upward: false) }
  expect not shows_bench(visit.tab)
  visit.look_at(Pose.start())
  visit.shows(Pose.start())
}
