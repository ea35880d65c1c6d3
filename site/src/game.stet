// The climb that's under way, and everything that a player can do to it. saves.stet keeps it,
// and the few functions at the end of this file join the two.
import ./remarks { Remark }
import ./rules/climb { Climb }
import ./rules/dictionary { Letter }
import ./rules/glow { glowing_spools }
import ./rules/hints { hinted_draft, plan_for_hint }
import ./rules/levels { Level, nights }
import ./rules/lights { choices_for }
import ./rules/pose { Spot }
import ./rules/progress { Attempt, Best }
import ./rules/search { playable_moves }
import ./rules/setbacks { Setbacks }
import ./rules/spools { taken_spools }
import ./rules/stars { Result, count_hint }
import ./saves { saved_game }
import ./sound

live saved = saved_game(on.load: resume())
pub live records = @saved.records
pub live hauls = @saved.hauls
pub live level = @saved.level
pub live wall = @level.wall()

// It's at the floor only until `open_page` has run.
pub var climb = Climb(@wall.board)

// The wall that's drawn is the one that's being climbed.
tested claim @climb.board == @wall.board

// Every change is saved at once, so the counts are the save's own. The words are the climb's, since
// a save may hold some that the rules refuse.
live attempt = Attempt { ..@saved.attempt, words: @climb.words() }

// The climb that hints have been following.
var plan = @wall.verse

// What Redo can take back. It's this tab's own, and isn't saved.
var setbacks = Setbacks()
pub live can_redo = not @setbacks.dropped.is_empty()

// The answer to the player's last action, if it needed one.
var reply: Remark? = none

// The search depends on the pose alone, so it runs once a word and not once a letter.
live pose = @climb.pose()
live moves = playable_moves(@wall.board, @pose)

pub live choices = choices_for(@climb, @moves)
pub live can_climb = @climb.refusal() is none
pub live taken = taken_spools(@climb, @wall.spools)
pub live glowing = glowing_spools(@climb, @moves, @wall.spools)
live is_newcomer = @level == nights[0] and not @climb.has_begun()

live prompt = if @is_newcomer {
  remarks.welcome(@wall.verse[0])
} else {
  remarks.on_draft(@climb, @moves, @wall.spools)
}

pub live remark = @reply else @prompt
pub live rows_left = Int(@wall.board.top_row) - @pose.hand_row()
pub live result = result_of(@attempt)

fn result_of(marked: Attempt) -> Result {
  Result { words: marked.words.size, par: @wall.par(), hints: marked.hints }
}

fn refuse(take reason: Remark) {
  @reply = reason
  sound.refuse()
}

// Puts the puppet where these words lead from the floor, with no draft.
fn replay(words: [Text]) {
  @climb = Climb.replay(@wall.board, words)
  @plan = @wall.verse
  @reply = none
}

// Goes to a wall, at the place where the puppet was left on it.
pub fn open(chosen: Level) { @saved.open(chosen) }

pub fn add_letter(letter: Letter) {
  limb = @climb.ghost.next
  @climb.add_letter(letter) catch refusal {
    refuse(remarks.on_refused_letter(@climb, letter, refusal))
    return
  }

  @reply = none
  sound.pluck(Int(@climb.ghost.holds.spot(limb).row) - @pose.hand_row())
}

// Tapping a peg types its letter, as long as that would take the limb to this very peg.
pub fn pick_peg(spot: Spot) {
  if @climb.is_finished() { return }
  letter = @wall.board.pegs.get(spot) else return
  if @wall.board.choose(@climb.ghost, letter) == spot {
    add_letter(letter)
  } else {
    refuse(remarks.on_refused_peg(@climb, spot, letter))
  }
}

pub fn remove_letter() {
  @reply = none
  @climb.remove_letter()
}

pub fn clear_draft() {
  @reply = none
  @climb.respell("")
}

pub fn play() {
  if @climb.draft.is_empty() { return }
  @climb.play() catch refusal {
    refuse(remarks.on_refused_word(@climb, refusal))
    return
  }

  @reply = none
  @setbacks = Setbacks()
  save(@attempt)
}

pub fn undo_word() {
  @reply = none
  @setbacks.note_undo(@attempt)
  @climb.undo_word()
  save(@attempt)
}

pub fn start_over() {
  @setbacks.note_start_over(@attempt)
  replay([])
  save(Attempt { restarts: @attempt.restarts.saturating_add(1) })
}

pub fn redo() {
  redone = @setbacks.redo(@attempt) else return
  replay(redone.words)
  save(redone)
}

// Every press is saved, even if the count is as it was. That's how a tab that has slept finds out
// that its climb has changed, and the save then withdraws the answer.
pub fn give_hint() {
  before = copy @climb.draft
  show_hint()
  count = count_hint(@attempt.hints, changes_draft: @climb.draft != before)
  save(Attempt { ..@attempt, hints: count })
}

// Spells one more letter of a word that leads to the top, or says why it doesn't.
fn show_hint() {
  found = plan_for_hint(@wall, @climb, @moves, @plan) else {
    refuse(remarks.complaint("The puppet can't see a way up from here. Undo a word."))
    return
  }

  draft = hinted_draft(@climb.draft, found[@climb.moves.size])
  @plan = found
  @reply = none
  if draft == @climb.draft {
    @reply = Remark { text: "{draft.upper_ascii()} leads to the top. Press Climb.", tone: :good }
  } else {
    @climb.respell(draft)
  }
}

// This runs before anything is drawn.
task open_page { @saved.load() }

// Takes up the saved climb, on opening the page or a wall, or after another tab has changed it.
fn resume() {
  replay(@saved.attempt.words)
  @setbacks = Setbacks()

  // Opening a finished climb counts too, since it may have been saved before there were spools.
  record_haul()
}

// The climb has already been brought to the words in `changed`.
fn save(changed: Attempt) {
  best = Best { stars: result_of(changed).stars(), words: changed.words.size }
  if @saved.save(changed, if @climb.is_finished() { best } else { none }) {
    record_haul()
  } else {
    refuse(remarks.complaint("This climb has changed in another tab. Carry on from here."))
  }
}

fn record_haul() {
  if @climb.is_finished() { @saved.record_haul(@taken.size) }
}
