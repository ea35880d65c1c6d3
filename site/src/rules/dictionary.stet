// The built-in words.

pub const shortest_word = 3

// That's two turns for each limb.
pub const longest_word = 8

pub type Letter = u8 where 'a' <= it <= 'z'

pub fn are_letters(bytes: [u8]) -> Bool { bytes.all(byte => byte is 'a'..='z') }

const word_file: Str = embed "words.txt"

// They're in alphabetical order, so the words that begin alike lie side by side.
const words: List<Text> = word_file.words().list().map(word => Text(word))

// Stands for some first letters, as the stretch of the dictionary that begins with them.
pub type Stem { from: Int, to: Int, size: Int }

pub fn Stem.empty() -> Stem { Stem { from: 0, to: words.size, size: 0 } }

// Returns none if no word goes on with that letter.
pub fn Stem.followed_by(self, letter: u8) -> Stem? {
  candidates = words[@from..@to]
  from = @from + candidates.partition_point(word => word.size <= @size or word[@size] < letter)
  to = @from + candidates.partition_point(word => word.size <= @size or word[@size] <= letter)
  if from < to { Stem { from, to, size: @size + 1 } } else { none }
}

// The word that these letters already make, if they make one.
pub fn Stem.word(self) -> Text? {
  if words[@from].size == @size { words[@from] } else { none }
}

pub fn is_word(letters: Str) -> Bool {
  words.get(words.partition_point(word => word < letters)) == letters
}
