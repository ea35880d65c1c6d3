// The walls on offer: seven nights of a story, and a new wall for each day.
import random { Rng }
import time { Date }
import ./lettering { Recipe, letter_wall }
import ./props { Kind }
import ./wall { Wall }

// Progress is saved under `id`.
pub data Level { key id: Text, heading: Text, title: Text, recipe: Recipe }

// The seeds were picked so that each wall is at least as tall as the last, and has an easy start.
pub const nights: List<Level> = [
  night(1, "The Floor", 14, "wake little puppet"),
  night(2, "The Paint Shelf", 13, "your strings are cut but you can move"),
  night(3, "The Old Clock", 9, "tick goes the clock and your heart made from pine"),
  night(4, "Moonlight", 12, "the moon peers through the glass and holds her breath"),
  night(5, "The Gallery", 7, "other puppets dance when they are told but you choose"),
  night(6, "Sharp Things", 1, "every chisel here once took some small piece away from you"),
  night(7, "Home", 11, "she fell asleep with the lamp still burning and your name upon her lips"),
]

const furniture = [Kind.window, :shelf, :clock, :window, :portrait, :tools, :portrait, :clock]

// Each night has more in the way than the last, and fewer pegs.
fn night(number: Int, title: Str, seed: Int, verse: Str) -> Level {
  props = List.filled_by(number + 1, i => furniture[(number - 1 + i) % furniture.size])
  recipe = Recipe { verse, seed, missing_percent: 5 * (number - 1), props }
  Level { id: "night-{number}", heading: "Night {number}", title, recipe }
}

const adjectives =
  "brave tiny sleepy wooden painted gentle clever dusty merry silver patient lonely"

const climbers = "puppets spiders moths kittens jesters sailors dragons mice robins clowns giants"
const verbs = "climb dance tiptoe scramble wander tumble whistle creep march waltz clamber"
const prepositions = "past over under around beyond toward behind between above beside"
const scenery = "clocks candles rafters ladders teapots lanterns ribbons windows chimneys thimbles"

// Everyone gets the same wall on the same date.
pub fn daily(date: Date) -> Level {
  seed: Int = date.day_number()
  var rng = random.new(seed)
  var words = List<Text>()
  for choices in [adjectives, climbers, verbs, prepositions, "the", scenery] {
    words.push(pick_word(choices, edit rng))
  }

  props = rng.sample(Kind.all, 4)
  recipe = Recipe { verse: words.join(" "), seed, missing_percent: 15, props }
  Level { id: "{date}", heading: "Daily wall", title: "{date}", recipe }
}

fn pick_word(choices: Str, edit rng: Rng) -> Text {
  words = choices.words().list()
  words[rng.below(words.size)]
}

pub fn find(id: Str) -> Level? {
  if Date.parse(id) is some(date) { return daily(date) }
  nights.first_where(level => level.id == id)
}

pub fn Level.next(self) -> Level? { nights.get((try nights.find(self)) + 1) }

pub fn Level.wall(self) -> Wall {
  letter_wall(@recipe) else panic("{@id} couldn't be lettered")
}
