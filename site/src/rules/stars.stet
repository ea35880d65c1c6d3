// How a finished climb is marked.

pub table Star | label: Str {
  home         | "Reached the bench"
  par          | "Par or better"
  unaided      | "No hints"
}

pub data Result { words: Int, par: Int, hints: Int }

pub fn Result.earns(self, star: Star) -> Bool {
  match star {
    :home => true
    :par => @words <= @par
    :unaided => @hints == 0
  }
}

pub fn Result.stars(self) -> Int { Star.all.count(star => @earns(star)) }

pub fn star_row(earned: Int) -> Text {
  Star.all.map(star => if Int(star) < earned { "★" } else { "☆" }).join("")
}

expect Result { words: 4, par: 4, hints: 0 }.stars() == 3
expect Result { words: 5, par: 4, hints: 0 }.stars() == 2
expect Result { words: 5, par: 4, hints: 1 }.stars() == 1
expect star_row(2) == "★★☆"
