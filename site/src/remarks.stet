// What the page says about the word that's being spelled.
import ./rules/climb { Climb, LetterRefusal, WordRefusal }
import ./rules/dictionary { longest_word, shortest_word }
import ./rules/lights { Choice, has_lit_letter, has_suggestion, lights_lead_to_a_suggested_word }
import ./rules/pose { Limb, Spot }
import ./rules/search { Move, playable_moves }
import ./rules/spools { Spool, previewed_spools, spool_count }

pub type Tone = calm | good | bad
pub data Remark { text: Text, tone: Tone = :calm }

pub fn complaint(take text: Text) -> Remark { Remark { text, tone: :bad } }

pub fn capital(letter: u8) -> Text { "{Char(letter)}".upper_ascii() }

pub fn out_of_four(spools: Int) -> Text { "{spools} of {spool_count}" }

pub fn welcome(first_word: Str) -> Remark {
  Remark { text: "Spell a word from the lit pegs to climb. Try {first_word.upper_ascii()}." }
}

// `moves` are the words that can be played from the puppet's pose.
pub fn on_draft(climb: Climb, moves: [Move], spools: [Spool]) -> Remark {
  word = climb.draft.upper_ascii()
  refusal = climb.refusal()
  if climb.is_finished() { return Remark { text: "The puppet is home.", tone: :good } }
  if moves.is_empty() {
    return complaint("Every word from here is a dead end. Undo a word.")
  }

  if refusal is none {
    return Remark { text: "{word} {outcome(climb)}{spools_sentence(climb, spools)}", tone: :good }
  }

  if has_suggestion(moves, climb.draft) {
    return Remark { text: "Pick a lit letter for the {climb.ghost.next.label}." }
  }

  // Any playable words that the draft begins are unsuggested.
  if climb.draft.is_empty() { return complaint("No letter is lit here. Undo a word.") }
  if moves.any(move => move.word.starts_with(climb.draft)) {
    return complaint("No lit letter follows {word}.")
  }

  if refusal == :dead_end { return on_refused_word(climb, :dead_end) }
  complaint("No word that can be climbed from here starts with {word}.")
}

// The page asks for a lit letter only while there's one to pick.
pub proof fn asks_only_for_what_is_lit(climb: Climb, spools: [Spool]) {
  spec moves = playable_moves(climb.board, climb.pose())
  claim if on_draft(climb, moves, spools).text.starts_with("Pick a lit") { has_lit_letter(climb) }

  if not climb.is_finished() and has_suggestion(moves, climb.draft) {
    lights_lead_to_a_suggested_word(climb)
  }
}

fn outcome(climb: Climb) -> Text {
  if climb.board.is_at_top(climb.ghost) { return "reaches the workbench!" }
  gain = Int(climb.ghost.hand_row()) - climb.pose().hand_row()
  if gain == 0 { return "gains no height." }
  "{if gain > 0 { "climbs" } else { "drops" }} {gain.abs().with_noun("row", "rows")}."
}

fn spools_sentence(climb: Climb, spools: [Spool]) -> Text {
  count = previewed_spools(climb, spools).size
  if count == 0 { "" } else { " It takes {count.with_noun("spool", "spools")}." }
}

pub fn on_refused_letter(climb: Climb, letter: u8, refusal: LetterRefusal) -> Remark {
  complaint(match refusal {
    :finished => "The climb is over."
    :too_long => "A word has at most {longest_word} letters."
    :out_of_reach => "The {climb.ghost.next.label} has no free {capital(letter)} in reach."
  })
}

pub fn on_refused_word(climb: Climb, refusal: WordRefusal) -> Remark {
  word = climb.draft.upper_ascii()
  complaint(match refusal {
    :too_short => "A word needs at least {shortest_word} letters."
    :unknown => "{word} isn't in the puppet's dictionary."
    :dead_end => "{word} is a dead end: no word could begin from that pose."
  })
}

pub fn on_refused_peg(climb: Climb, spot: Spot, letter: u8) -> Remark {
  (holds, next) = (climb.ghost.holds, climb.ghost.next)
  pulled = holds.changed(next, spot)
  if Limb.all.first_where(limb => holds.spot(limb) == spot) is some(holder) {
    return complaint("The {holder.label} is already on that peg.")
  }

  if not pulled.fits(next) {
    return complaint("That peg is too far for the {next.label}.")
  }

  if Limb.all.first_where(limb => not pulled.fits(limb)) is some(strained) {
    return complaint("That would pull the {strained.label} off its peg.")
  }

  is_level = climb.board.choose(climb.ghost, letter)?.row == spot.row
  better = if is_level { "on its own side" } else { "that's highest" }
  complaint("The {next.label} takes the {capital(letter)} {better}.")
}

// The picture in words, for a screen reader. `hanging` are the spools that haven't been taken.
pub fn on_picture(climb: Climb, choices: [Choice], hanging: [Spool], glowing: [Spool]) -> Text {
  spools = hanging.map(spool => " {on_spool(climb, spool, glowing.has(spool))}").join("")
  if climb.is_finished() {
    maker = if hanging.is_empty() { "wakes and greets it" } else { "sleeps on" }
    return "The puppet sits on the workbench, beside its maker, who {maker}.{spools}"
  }

  lit = choices.filter(it => it.is_lit).map(it => "{capital(it.letter)} on row {it.spot.row}")
  listed = if lit.is_empty() { "none" } else { lit.join(", ") }
  height = "row {climb.pose().hand_row()} of {climb.board.top_row}"
  "A puppet has reached {height}.{spools} Lit pegs: {listed}."
}

fn on_spool(climb: Climb, spool: Spool, is_glowing: Bool) -> Text {
  letter = climb.board.pegs.get(spool.spot) else panic("a spool hangs on no peg")
  state = if is_glowing { "glows" } else { "doesn't glow" }
  "The {spool.limb.label}'s spool, on {capital(letter)} on row {spool.spot.row}, {state}."
}
