// Steps and questions that the page's tests share.
//
// Most of the tests' answers were worked out apart from the page, from the first night's wall:
//
//     . U . O . P . R . P . F .    row 9
//     N . U . G . L . E . E . T
//     . T . E . . . . . . . U .
//     . . . . P . I . I . A . K
//     . . . . . L . T . A . S .
//     . . . . O . W . T . Y . C
//     . E .(D). E . A .(N). I .    row 3, with the hands
//     P . S . K . I . P . M . A
//     . N . L . M . R . C . E .
//     O . D .(H). E .(W). L . T    row 0, with the feet
import json
import test_tabs { BrowserTab, css, open_tab }
import ../rules/progress { Attempt, Progress }

pub fn open_game() -> BrowserTab {
  tab = open_tab("/")
  tab.set_frame_rate(4)
  tab
}

pub fn spell(tab: BrowserTab, letters: Str) {
  for letter in letters.chars { tab.press("{letter}") }
}

pub fn climb(tab: BrowserTab, words: Str) {
  for word in words.words() {
    spell(tab, word)
    tab.press("enter")
  }
}

// Presses Start over, and agrees when it asks, as it does for a climb of two words or more.
pub fn drop_climb(tab: BrowserTab) {
  tab.click("Start over")
  tab.click("Drop")
}

// The words that have been climbed, with spaces between them.
pub fn climbed(tab: BrowserTab) -> Text { tab.texts(css(".climbed li")).join(" ") }

pub fn draft(tab: BrowserTab) -> Text { tab.texts(css(".slots .filled b")).join("") }
pub fn remark(tab: BrowserTab) -> Text { tab.texts(css(".remark")).join("") }

// `rows` are the rows to go, and `spools` are those taken.
pub data Score { rows: Int, words: Int = 0, par: Int, hints: Int = 0, spools: Int = 0 }

pub fn score(tab: BrowserTab) -> Score {
  shown = tab.texts(css(".score dd"))
  [rows, words, par, hints, spools] = shown.filter_map(text => text.cut(' ').0.to_int())
    else panic("the score isn't five numbers: {shown.join(", ")}")
  expect shown == ["{rows}", "{words}", "{par}", "{hints}", "{spools} of 4"]
  Score { rows, words, par, hints, spools }
}

// In the keyboard's order.
pub fn lit_keys(tab: BrowserTab) -> Text { tab.texts(css(".letter.lit")).join("") }

// Opens the page as someone would who had saved these words.
pub fn return_to(tab: BrowserTab, id: Str, words: [Text]) {
  var progress = Progress()
  progress.current = id
  expect progress.record_attempt(id, Attempt { words }, seen: Attempt {})
  tab.store(:local, "progress", json.encode(progress))
  tab.reload()
}

// The limbs whose spools glow, as a screen reader hears them.
pub fn glowing(tab: BrowserTab) -> Text {
  heard = tab.name_of(css("canvas"))
  sentences = heard.split('.').list().filter(sentence => sentence.ends_with(", glows"))
  sentences.map(sentence => sentence.cut('\'').0.replace(" The ", "")).join(", ")
}

pub fn choose_wall(tab: BrowserTab, title: Str) {
  tab.click(css(".wall-name"))
  tab.click(css(".walls strong", text: title))
}

// The list of walls, with a line for each, such as "The Floor: ★★★ 3 words, 4 of 4 spools".
pub fn listed_walls(tab: BrowserTab) -> List<Text> {
  tab.click(css(".wall-name"))
  var lines = List<Text>()
  for i, title in tab.texts(css(".walls strong")) {
    lines.push("{title}: {tab.texts(css(".walls li:nth-child({i + 1}) span")).join(", ")}")
  }

  tab.click("Close")
  lines
}

pub fn spools_at_ending(tab: BrowserTab) -> List<Text> { tab.texts(css(".ending .haul strong")) }

// Progress as the page saved it before there were spools. `current` is the wall to open on.
pub fn save_before_spools(current: Str) -> Text {
  `{"current":"`
    + current
    + `","attempts":{`
    + `"night-7":{"words":["she","fell","asleep","with"],"hints":0},`
    + `"night-1":{"words":["edit","waiter"],"hints":0}},`
    + `"bests":{"night-1":{"stars":3,"words":2}}}`
}
