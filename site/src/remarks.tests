import ./rules/dictionary { is_unsuggested }
import ./rules/glow { glowing_spools }
import ./rules/lights { choices_for }
import ./rules/samples { climb_on, wall_of }
import ./rules/search { playable_moves, spell_out }
import ./rules/sketches { at, sketch }
import ./rules/spools { plainly_taken }
import ./rules/wall { Wall }

fn wordless() -> Climb {
  Climb(sketch("""
    .............
    ...q.q.q.q...
    .............
    .............
    ....q...q....
    """))
}

test "a puppet with no word to play is told to go back" {
  climb = wordless()
  expect on_draft(climb, playable_moves(climb.board, climb.pose()), [])
    == complaint("Every word from here is a dead end. Undo a word.")
}

test "a peg that loses a tie says so" {
  expect on_refused_peg(wordless(), at(7, 3), 'q').text
    == "The left hand takes the Q on its own side."
}

test "a dead end that begins only an unsuggested word has no lit letter to follow it" {
  var climb = Climb(sketch("""
    .....h.......
    .....w.e.....
    .............
    .............
    .....n.c.....
    .............
    """))
  climb.respell("wen")
  moves = playable_moves(climb.board, climb.pose())
  expect climb.refusal() == :dead_end and moves.map(move => move.word) == ["wench"]
  expect on_draft(climb, moves, []) == complaint("No lit letter follows WEN.")
}

// Every start of a word that's in reach, and each letter that could be typed after one.
fn drafts_from(start: Climb) -> Set<Text> {
  var drafts = Set<Text>()
  for move in spell_out(start.board, start.pose()) {
    for size in 0..=move.word.size { drafts.add(move.word.first_bytes(size)) }
  }

  var climb = copy start
  for draft in copy drafts {
    climb.respell(draft)
    for choice in choices_for(climb, []) { drafts.add("{draft}{Char(choice.letter)}") }
  }

  drafts
}

// Works out the lights and the remark the plain way, from the playable words.
fn check_advice(climb: Climb, moves: [Move], wall: Wall) {
  (draft, shown) = (climb.draft, climb.draft.upper_ascii())
  begun = moves.map(move => move.word).filter(word => word.starts_with(draft))
  onward = begun.filter(word => word != draft and not is_unsuggested(word))
  lit = choices_for(climb, moves).filter(it => it.is_lit).map(it => u8(it.letter))
  expect Set.of(lit) == Set.of(onward.map(word => word[draft.size]))

  said = on_draft(climb, moves, wall.spools)
  if begun.has(draft) {
    expect said.tone == :good and said.text.starts_with("{shown} ")
    climbed = climb.words().join("")
    more = plainly_taken(wall, climbed + draft).size - plainly_taken(wall, climbed).size
    ending = [none, some("1 spool."), some("2 spools."), some("3 spools."), some("4 spools.")][more]
    expect said.text.cut_text(" It takes ").1 == ending
  } else if not lit.is_empty() {
    expect said.text == "Pick a lit letter for the {climb.ghost.next.label}."
  } else if not begun.is_empty() and draft.is_empty() {
    expect said.text == "No letter is lit here. Undo a word."
  } else if not begun.is_empty() {
    expect said.text == "No lit letter follows {shown}."
  } else if dictionary.is_word(draft) {
    expect said.text == "{shown} is a dead end: no word could begin from that pose."
  } else {
    expect said.text == "No word that can be climbed from here starts with {shown}."
  }
}

// `takings` has each playable word, with the spools that it would add.
fn check_glow(climb: Climb, moves: [Move], wall: Wall, takings: Map<Text, List<Spool>>) {
  wanted = wall.spools.filter(spool => takings.any((word, more) => {
    word.starts_with(climb.draft) and not is_unsuggested(word) and more.has(spool)
  }))

  expect glowing_spools(climb, moves, wall.spools) == wanted
}

test "whatever is typed, the lights, the glow and the remark agree with the words that can be played" {
  set_time_limit(2m)
  (id, words) = each(
    ("night-1", ""),
    ("night-1", "wake"),
    ("night-2", "hoe"),
    ("night-4", ""),
    ("night-4", "disc mete"),
    ("night-7", "she fell asleep"),
    ("2027-03-16", "seem"),
  )
  wall = wall_of(id)
  var climb = climb_on(id, words)
  moves = playable_moves(climb.board, climb.pose())
  climbed = climb.words().join("")
  takings = Map.of(moves, move => {
    taken = plainly_taken(wall, climbed)
    (move.word, plainly_taken(wall, climbed + move.word).filter(spool => not taken.has(spool)))
  })

  for draft in drafts_from(climb) {
    climb.respell(draft)
    check_advice(climb, moves, wall)
    check_glow(climb, moves, wall, takings)
  }
}
