// How a finished climb is marked.

pub table Star | label: Str {
  home         | "Reached the bench"
  par          | "Par or better"
  unaided      | "No hints"
}

pub data Result { words: Int, par: Int, hints: Int }

pub fn Result.earns(self, star: Star) -> Bool {
  match star {
    :home => true
    :par => @words <= @par
    :unaided => @hints == 0
  }
}

// The count after a press of Hint. One that leaves the draft alone counts only if it's the first.
pub fn count_hint(hints: u32, changes_draft: Bool) -> u32 {
  // Any press costs the star.
  claim every words: Int {
    every par: Int { not Result { words, par, hints: result }.earns(:unaided) }
  }

  // No press costs more than one, and nobody pays again to hear that a hinted word is whole.
  claim hints <= result <= hints + 1
  claim (result == hints) == (hints == u32.max_value() or (hints > 0 and not changes_draft))

  if changes_draft { hints.saturating_add(1) } else { max(hints, 1) }
}

pub fn Result.stars(self) -> Int { Star.all.count(star => @earns(star)) }

pub fn star_row(earned: Int) -> Text {
  Star.all.map(star => if Int(star) < earned { "★" } else { "☆" }).join("")
}

expect Result { words: 4, par: 4, hints: 0 }.stars() == 3
expect Result { words: 5, par: 4, hints: 0 }.stars() == 2
expect Result { words: 5, par: 4, hints: 1 }.stars() == 1
expect star_row(2) == "★★☆"
