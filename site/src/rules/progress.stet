// What's remembered between visits.
import json { Json }

// Only the words are kept. They're replayed through the rules, so a save can't hold a bad pose.
// `restarts` counts the wall's Start overs, so that a tab can tell of one that it slept through.
pub data Attempt { words: List<Text> = [], hints: u32 = 0, restarts: u32 = 0 }
pub data Best { stars: Int, words: Int }

// The maps' keys and `current` are the ids of levels. Only the methods here can change the maps.
pub type Progress {
  pub current: Text = "",
  pub readonly attempts: Map<Text, Attempt> = Map(),
  pub readonly bests: Map<Text, Best> = Map(),
}

pub Attempt is Json
pub Best is Json
pub Progress is Json

// Whether Start over has been pressed since `earlier` was saved. A rise in `restarts` shows that.
// But a tab may still be running an older version of the page, which doesn't save `restarts`. Its
// Start over shows only as a fall in the hints, which nothing else lowers.
pub fn Attempt.has_restarted_since(self, earlier: Attempt) -> Bool {
  @restarts > earlier.restarts or @hints < earlier.hints
}

pub fn Progress.new() -> Progress { Progress {} }

pub fn Progress.attempt(self, id: Str) -> Attempt { @attempts.get(id) else Attempt {} }

// The ids of the walls to choose from: the usual ones, and then any other days, newest first.
pub fn Progress.ids_on_offer(self, usual: [Text]) -> List<Text> {
  claim usual.is_prefix_of(result)

  // A wall gets its save when a word is climbed or Hint is pressed there, and from then on there's
  // always a way back to it.
  claim every id: Text {
    result.has(id) == (usual.has(id) or @bests.has(id) or @attempts.has(id))
  }

  begun = @attempts.keys().filter(id => not @bests.has(id))
  prove every id: Text { begun.has(id) == (@attempts.has(id) and not @bests.has(id)) }
  played = @bests.keys() + begun
  prove every id: Text { played.has(id) == (@bests.has(id) or @attempts.has(id)) }
  others = played.filter(id => not usual.has(id))
  prove every id: Text { others.sorted().reversed().has(id) == others.has(id) }
  usual + others.sorted().reversed()
}

// `seen` is what the caller believes is saved for that wall. Returns whether the attempt was kept.
pub fn Progress.record_attempt(edit self, id: Str, attempt: Attempt, seen: Attempt) -> Bool {
  // No climb is ever lost to a tab that hasn't seen it.
  claim every level, saved in old @attempts {
    @attempts.get(level) == saved or (level == id and saved == seen)
  }

  // Any other attempt is kept, and nothing else that's remembered is touched.
  claim result == (not (old @attempts).has(id) or (old @attempts).get(id) == seen)
  claim if result { @attempts.get(id) == attempt } else { identical(self, old self) }
  claim every other: Text {
    other == id or @attempts.get(other) == (old @attempts).get(other)
  }

  claim identical(self, Progress { ..old self, attempts: @attempts })

  // Whatever is saved, this wall is in the list afterward, and no other has left it.
  claim @ids_on_offer([]).has(id)
  claim every listed in (old self).ids_on_offer([]) { @ids_on_offer([]).has(listed) }

  if @attempts.get(id) is some(saved) and saved != seen { return false }
  @attempts[id] = attempt
  true
}

// Keeps the finish with the most stars, and among those, the one with the fewest words.
pub fn Progress.record_finish(edit self, id: Str, finish: Best) {
  claim @bests.get(id) is some(kept) and kept.stars >= finish.stars

  // Climbing again never costs a star, on this wall or on any other.
  claim every level, best in old @bests {
    @bests.get(level) is some(kept) and kept.stars >= best.stars
  }

  // No result is made up, and nothing else that's remembered is touched.
  claim @bests.get(id) == finish or @bests.get(id) == (old @bests).get(id)
  claim every other: Text { other == id or @bests.get(other) == (old @bests).get(other) }
  claim identical(self, Progress { ..old self, bests: @bests })

  // No wall leaves the list.
  claim every listed in (old self).ids_on_offer([]) { @ids_on_offer([]).has(listed) }

  if @bests.get(id) is some(best) {
    if best.stars > finish.stars or (best.stars == finish.stars and best.words <= finish.words) {
      return
    }
  }

  @bests[id] = finish
}

// The most spools brought home in one finish, by the ids of levels. It's saved apart from Progress,
// where a tab left open from before there were spools would drop it at its next save.
pub type Hauls { pub readonly most: Map<Text, Int> = Map() }
pub Hauls is Json

pub fn Hauls.new() -> Hauls { Hauls {} }

pub fn Hauls.record(edit self, id: Str, spools: Int) {
  claim @most.get(id) == max(spools, (old @most).get(id) else spools)
  claim every other: Text { other == id or @most.get(other) == (old @most).get(other) }

  // No wall's record ever falls.
  claim every level, before in old @most { @most.get(level) is some(kept) and kept >= before }

  @most[id] = max(spools, @most.get(id) else spools)
}

test "stars count first, and then words" {
  var progress = Progress {}
  for (stars, words) in [(1, 9), (3, 5), (2, 3), (3, 4), (3, 6)] {
    progress.record_finish("night-1", Best { stars, words })
  }

  expect progress.bests.get("night-1") == Best { stars: 3, words: 4 }
}

test "other days are offered once each, newest first" {
  var progress = Progress {}
  for id in ["2027-01-02", "night-1", "2027-01-10", "2026-12-31"] {
    expect progress.record_attempt(id, Attempt { words: ["cat"] }, seen: Attempt {})
  }

  progress.record_finish("2027-01-02", Best { stars: 1, words: 9 })
  expect progress.ids_on_offer(["night-1"]) == ["night-1", "2027-01-10", "2027-01-02", "2026-12-31"]
}
