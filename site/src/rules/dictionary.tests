fn stem_of(letters: Str) -> Stem? {
  var stem = Stem.empty()
  for letter in letters.bytes { stem = try stem.followed_by(letter) }
  stem
}

test "the words are in order, with no repeats, and have three to eight plain letters" {
  expect built_in.words.size > 40_000
  for i, word in built_in.words {
    expect shortest_word <= word.size <= longest_word
    expect word.bytes.all(letter => letter is 'a'..='z')
    expect i == 0 or built_in.words[i - 1] < word
  }
}

test "every word is found, both whole and a letter at a time" {
  for word in built_in.words { expect is_word(word) and stem_of(word)?.word() == word }
}

test "other letters aren't a word" {
  expect not is_word(each("", "at", "pupp", "puppetz", "Puppet", "zzzz", "marionette"))
}

test "a stem lasts only while some word begins with it" {
  expect stem_of("pupp") is some(stem) and stem.word() is none
  expect stem_of("puppx") is none
}

test "no unsuggested word is misspelled, which would let the real one through" {
  for word in unsuggested_file.words() { expect is_word(word) and is_unsuggested(word) }
  expect not is_unsuggested("puppet")
}

test "some coarse words and some abbreviations are unsuggested, and are still words" {
  coarse = "boob condom condoms nipple nipples queer sperm sperms wench wenches"
  for word in each(coarse, "fut jun mes mun nus qty").words() {
    expect is_unsuggested(word) and is_word(word)
  }
}
