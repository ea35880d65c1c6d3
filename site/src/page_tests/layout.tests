// The page on a phone, and in windows of other shapes. Large text is in test/large_text.mjs.
import test_tabs { BrowserTab, css, open_blank_tab }
import ../rules/levels { nights }
import ./helpers { open_game, return_to }

with test_tabs

test "on a phone, the wall and all the controls fit on the screen together" {
  tab = open_game()
  tab.resize(360, 700)
  (wall, hint) = (tab.bounding_box(css("canvas")), tab.bounding_box("Hint"))
  expect not tab.overflows_horizontally(css("html"))
  expect wall.height > 300.0 and hint.y + hint.height <= 700.0
}

test "in a window of any shape, the wall has room and the controls can be reached" {
  set_time_limit(3m)
  tab = open_game()
  for width in [320, 427, 560, 568, 800, 801, 1600] {
    for height in [200, 256, 320, 449, 545, 900] {
      tab.resize(width, height)
      wall = tab.bounding_box(css("canvas"))
      expect wall.width >= 200.0 and wall.height >= 200.0
      expect not tab.overflows_horizontally(css("html"))
      expect tab.bounding_box(css(".panel")).height >= 150.0
      tab.click("Hint")
      tab.click("Start over")
    }
  }
}

// A touch screen gets larger text, and the last night's verse makes the tallest ending.
test "on a phone, the four buttons are whole and in order on one line, at the ending too" {
  set_time_limit(2m)
  tab = open_blank_tab()
  if each(true, false) { tab.add_touch_screen() }
  tab.set_frame_rate(4)
  tab.visit("/")
  for (night, height_at_320) in [(nights[0], 640), (nights[6], 700)] {
    for words in [night.wall().verse[..1], night.wall().verse[..]] {
      return_to(tab, night.id, words)
      for (width, height) in [(360, 640), (320, height_at_320)] {
        tab.resize(width, height)
        expect_buttons_within(tab, F64(width), F64(height))
      }
    }

    expect tab.is_visible("Copy result")
  }
}

fn expect_buttons_within(tab: BrowserTab, width: F64, height: F64) {
  var left = 0.0
  for label in ["Hint", "Undo word", "Redo", "Start over"] {
    box = tab.bounding_box(label)
    expect box.y == tab.bounding_box("Hint").y and box.height == 36.0
    expect box.x >= left and box.x + box.width <= width and box.y + box.height <= height
    expect not tab.overflows_horizontally(label)
    left = box.x + box.width
  }
}
