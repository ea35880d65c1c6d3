test "setbacks come back newest first, and only a start over's come with hints" {
  var setbacks = Setbacks()
  setbacks.note_undo(Attempt { words: ["she", "fell", "asleep"], hints: 2 })
  setbacks.note_start_over(Attempt { words: ["she", "fell"], hints: 3 })
  restored = Attempt { words: ["she", "fell"], hints: 4 }
  expect setbacks.redo(Attempt { hints: 1 }) == restored
  whole = Attempt { words: ["she", "fell", "asleep"], hints: 4 }
  expect setbacks.redo(restored) == whole
  expect setbacks.redo(whole) is none
}

test "a press that dropped nothing leaves nothing to redo" {
  var setbacks = Setbacks()
  setbacks.note_undo(Attempt { hints: 1 })
  setbacks.note_start_over(Attempt {})
  expect setbacks.redo(Attempt {}) is none
}

test "a count that's as high as it can go comes back, whatever has been counted since" {
  var setbacks = Setbacks()
  highest = Attempt { hints: u32.max_value() }
  setbacks.note_start_over(highest)
  expect setbacks.redo(Attempt { hints: 1 }) == highest
}
