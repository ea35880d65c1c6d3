// The built-in words.

pub const shortest_word = 3

// That's two turns for each limb.
pub const longest_word = 8

pub type Letter = u8 where 'a' <= it <= 'z'

pub fn are_letters(bytes: [u8]) -> Bool { bytes.all(byte => byte is 'a'..='z') }

fn is_well_formed(word: Str) -> Bool {
  shortest_word <= word.size <= longest_word and are_letters(word.bytes)
}

type WordList { words: List<Text> }
  claim @words.size > 0 and every word in @words { is_well_formed(word) }
  // They're in alphabetical order, so the words that begin alike lie side by side.
  claim is_in_order(@words)

spec fn is_in_order(words: [Text]) -> Bool {
  every later in 0..words.size {
    every earlier in 0..later { words[earlier] < words[later] }
  }
}

// This runs as the page is built, so a bad list stops the build.
fn WordList.checked(take words: List<Text>) -> WordList {
  require words.size > 0

  for at, word in words {
    if not is_well_formed(word) { panic("a word has the wrong length, or a strange letter") }
    if at > 0 and words[at - 1] >= word { panic("the words are out of order") }
  }

  WordList { words }
}

const word_file: Str = embed "words.txt"
const built_in: WordList = WordList.checked(word_file.words().list().map(word => Text(word)))

// Stands for some first letters, as the stretch of the dictionary that begins with them.
pub type Stem { from: Int, to: Int, size: Int }
  claim 0 <= @from < @to <= built_in.words.size and 0 <= @size <= built_in.words[@from].size
  claim every i, word in built_in.words {
    (@from <= i < @to) == built_in.words[@from].bytes[..@size].is_prefix_of(word.bytes)
  }

pub spec fn Stem.letters(self) -> [u8] { built_in.words[@from].bytes[..@size] }

pub fn Stem.empty() -> Stem {
  claim result.letters().is_empty()

  Stem { from: 0, to: built_in.words.size, size: 0 }
}

// Returns none if no word goes on with that letter.
pub fn Stem.followed_by(self, letter: u8) -> Stem? {
  spec longer = @letters() + [letter]
  claim if result is some(stem) { stem.letters() == longer }
  claim if result is none {
    every word in built_in.words { not longer.is_prefix_of(word.bytes) }
  }

  candidates = built_in.words[@from..@to]
  from = @from + candidates.partition_point(word => word.size <= @size or word[@size] < letter)
  to = @from + candidates.partition_point(word => word.size <= @size or word[@size] <= letter)
  if from < to { Stem { from, to, size: @size + 1 } } else { none }
}

// The word that these letters already make, if they make one.
pub fn Stem.word(self) -> Text? {
  claim if result is some(word) { word.bytes == @letters() and built_in.words.has(word) }
  claim if result is none {
    every word in built_in.words { word.bytes != @letters() }
  }

  if built_in.words[@from].size == @size { built_in.words[@from] } else { none }
}

pub fn is_word(letters: Str) -> Bool {
  claim result == built_in.words.has(letters)
  claim if result { is_well_formed(letters) }

  built_in.words.get(built_in.words.partition_point(word => word < letters)) == letters
}

// These are coarse, or aren't really words. A player may climb them, and saved climbs may hold
// them, but a hint never spells one, and no peg is lit for one.
const unsuggested_file: Str = embed "unsuggested_words.txt"
const unsuggested_words: Set<Text> = Set.of(unsuggested_file.words().list().map(word => Text(word)))

pub fn is_unsuggested(word: Str) -> Bool { unsuggested_words.has(word) }

// Whether a word may be suggested to someone who has typed these letters: it's suggested, and it's
// just those letters or begins with them.
pub fn is_suggestion_for(word: Str, letters: Str) -> Bool {
  word.starts_with(letters) and not is_unsuggested(word)
}
