// Moves the drawn puppet through a climb, one limb at a time. The rules never wait for it, so it
// works only from the figures that the climb has passed through so far.
import ../rules/climb { Climb }
import ../rules/pose { Pose }
import ./camera { bench_y }
import ./figure { Figure }
import ./point { Point, point }

const step_seconds = 0.3

// A figure for the start and one for each letter climbed. At the top come a leap and a seat.
pub fn figures_of(climb: Climb) -> List<Figure> {
  var pose = Pose.start()
  var figures: List<Figure> = [Figure.of(pose)]
  for letter in climb.words().join("").bytes {
    pose = climb.board.step(pose, letter) else panic("a climbed letter is out of reach")
    figures.push(Figure.of(pose))
  }

  if climb.is_finished() {
    seat = point(140.0, bench_y(climb.board) - 56.0)
    figures.push(spread_figure(seat + point(0.0, -110.0), 150.0, 140.0, 110.0))
    figures.push(spread_figure(seat, 116.0, 34.0, 166.0))
  }

  figures
}

fn spread_figure(chest: Point, hands: F64, feet: F64, height: F64) -> Figure {
  offsets = [
    point(-hands, -height),
    point(hands, -height),
    point(-feet, height),
    point(feet, height),
  ]
  Figure { ends: offsets.map(offset => chest + offset) }
}

// It's on its way to `goal`, which was the figure at `index` when it set out.
pub type Performer { start: Figure, goal: Figure, index: Int, progress: F64 }

pub fn Performer.at_end_of(figures: [Figure]) -> Performer {
  index = figures.size - 1
  Performer { start: figures[index], goal: figures[index], index, progress: 1.0 }
}

pub fn Performer.figure(self) -> Figure {
  @start.toward(@goal, @progress * @progress * (3.0 - 2.0 * @progress))
}

pub fn Performer.has_caught_up(self, figures: [Figure]) -> Bool {
  @progress == 1.0 and @index == figures.size - 1 and @goal == figures[@index]
}

// Returns true at the moment that a step lands.
pub fn Performer.advance(edit self, figures: [Figure], seconds: F64) -> ignorable Bool {
  if figures.get(@index) != @goal {
    // A word has been undone, so the puppet slides straight to where it now belongs.
    @set_out(figures, figures.size - 1)
  } else if @progress == 1.0 {
    if @has_caught_up(figures) { return false }
    @set_out(figures, @index + 1)
  }

  // It hurries when a fast speller has got more than a word ahead.
  pace = max(1.0, F64(figures.size - @index) / 6.0)
  @progress = min(1.0, @progress + pace * seconds / step_seconds)
  @progress == 1.0
}

fn Performer.set_out(edit self, figures: [Figure], index: Int) {
  self = Performer { start: @figure(), goal: figures[index], index, progress: 0.0 }
}
