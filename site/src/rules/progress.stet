// What's remembered between visits.
import json { Json }

// Only the words are kept. They're replayed through the rules, so a save can't hold a bad pose.
pub data Attempt { words: List<Text> = [], hints: u32 = 0 }
pub data Best { stars: Int, words: Int }

// The maps' keys and `current` are the ids of levels.
pub data Progress {
  current: Text = "",
  attempts: Map<Text, Attempt> = Map(),
  bests: Map<Text, Best> = Map(),
}

pub Attempt is Json
pub Best is Json
pub Progress is Json

pub fn Progress.attempt(self, id: Str) -> Attempt { @attempts.get(id) else Attempt {} }

// Keeps the finish with the most stars, and among those, the one with the fewest words.
pub fn Progress.record_finish(edit self, id: Str, finish: Best) {
  claim @bests.get(id) is some(kept) and kept.stars >= finish.stars

  // Climbing again never costs a star, on this wall or on any other.
  claim every level, best in old @bests {
    @bests.get(level) is some(kept) and kept.stars >= best.stars
  }

  // No result is made up, and nothing else that's remembered is touched.
  claim @bests.get(id) == finish or @bests.get(id) == (old @bests).get(id)
  claim every other: Text { other == id or @bests.get(other) == (old @bests).get(other) }
  claim identical(self, Progress { ..old self, bests: @bests })

  if @bests.get(id) is some(best) {
    if best.stars > finish.stars or (best.stars == finish.stars and best.words <= finish.words) {
      return
    }
  }

  @bests[id] = finish
}

test "stars count first, and then words" {
  var progress = Progress {}
  for (stars, words) in [(1, 9), (3, 5), (2, 3), (3, 4), (3, 6)] {
    progress.record_finish("night-1", Best { stars, words })
  }

  expect progress.bests.get("night-1") == Best { stars: 3, words: 4 }
}
