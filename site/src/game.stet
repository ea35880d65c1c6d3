// The climb that's under way, and everything that a player can do to it.
import storage
import ./remarks { Remark }
import ./rules/climb { Climb }
import ./rules/dictionary { Letter }
import ./rules/glow { glowing_spools }
import ./rules/hints { hinted_draft, plan_for_hint }
import ./rules/levels { Level, nights }
import ./rules/lights { choices_for }
import ./rules/pose { Spot }
import ./rules/progress { Attempt, Best, Hauls, Progress }
import ./rules/search { playable_moves }
import ./rules/setbacks { Setbacks }
import ./rules/spools { taken_spools }
import ./rules/stars { Result, count_hint }
import ./sound

live saved = storage.slot("progress", Progress(), on.outside_change: catch_up())
pub live records = @saved.value
live saved_hauls = storage.slot("spools", Hauls())
pub live hauls = @saved_hauls.value

pub var level = levels.find(@records.current) else nights[0]
pub live wall = @level.wall()
pub var climb = Climb.replay(@wall.board, @records.attempt(@level.id).words)
var hints = @records.attempt(@level.id).hints
var restarts = @records.attempt(@level.id).restarts

// What was saved for this wall when this tab last read or wrote it.
var seen = @records.attempt(@level.id)

// The wall that's drawn is the one that's being climbed.
tested claim @climb.board == @wall.board

// The climb that hints have been following.
var plan = @wall.verse

// What Redo can take back. It's this tab's own, and isn't saved.
var setbacks = Setbacks()
pub live can_redo = not @setbacks.dropped.is_empty()

// The answer to the player's last action, if it needed one.
var reply: Remark? = none

// The search depends on the pose alone, so it runs once a word and not once a letter.
live pose = @climb.pose()
live moves = playable_moves(@wall.board, @pose)

pub live choices = choices_for(@climb, @moves)
pub live can_climb = @climb.refusal() is none
pub live taken = taken_spools(@climb, @wall.spools)
pub live glowing = glowing_spools(@climb, @moves, @wall.spools)
live is_newcomer = @level == nights[0] and not @climb.has_begun()

live prompt = if @is_newcomer {
  remarks.welcome(@wall.verse[0])
} else {
  remarks.on_draft(@climb, @moves, @wall.spools)
}

pub live remark = @reply else @prompt
pub live rows_left = Int(@wall.board.top_row) - @pose.hand_row()
pub live result = Result { words: @climb.moves.size, par: @wall.par(), hints: @hints }

// Goes to a wall, at the place where the puppet was left on it.
pub fn open(chosen: Level) {
  @saved.change(it => it.current = chosen.id)
  if chosen == @level {
    catch_up()
  } else {
    @level = chosen
    resume_saved()
  }
}

fn resume(attempt: Attempt) {
  @climb = Climb.replay(@wall.board, attempt.words)
  @hints = attempt.hints
  @restarts = attempt.restarts
  @plan = @wall.verse
  @reply = none
}

fn resume_saved() {
  @seen = @records.attempt(@level.id)
  resume(@seen)
  @setbacks = Setbacks()
  record_haul()
}

// Opening a finished climb counts too, since it may have been saved before there were spools.
fn record_haul() {
  (id, count) = (@level.id, @taken.size)
  if @climb.is_finished() { @saved_hauls.change(it => it.record(id, count)) }
}

task record_first_haul { record_haul() }

// Follows what another tab has done on this wall. The draft, Hint's answer and Redo are kept
// unless the puppet has moved, or the climb that they belong to has been dropped.
fn catch_up() {
  newest = @records.attempts.get(@level.id) else return
  if newest.words == @seen.words and not newest.has_restarted_since(@seen) {
    @seen = newest
    @hints = newest.hints
    @restarts = newest.restarts
  } else {
    resume_saved()
  }
}

fn current_attempt() -> Attempt {
  Attempt { words: @climb.words(), hints: @hints, restarts: @restarts }
}

fn save() {
  (id, attempt, expected) = (@level.id, current_attempt(), @seen)
  best = Best { stars: @result.stars(), words: @result.words }
  is_finished = @climb.is_finished()
  is_saved = @saved.change(it => {
    it.current = id
    if not it.record_attempt(id, attempt, seen: expected) { return false }
    if is_finished { it.record_finish(id, best) }
    true
  })

  if is_saved {
    @seen = attempt
    record_haul()
  } else {
    // A tab that the browser has frozen doesn't hear of other tabs' saves.
    resume_saved()
    refuse(remarks.complaint("This climb has changed in another tab. Carry on from here."))
  }
}

fn refuse(take reason: Remark) {
  @reply = reason
  sound.refuse()
}

pub fn add_letter(letter: Letter) {
  limb = @climb.ghost.next
  @climb.add_letter(letter) catch refusal {
    refuse(remarks.on_refused_letter(@climb, letter, refusal))
    return
  }

  @reply = none
  sound.pluck(Int(@climb.ghost.holds.spot(limb).row) - @pose.hand_row())
}

// Tapping a peg types its letter, as long as that would take the limb to this very peg.
pub fn pick_peg(spot: Spot) {
  if @climb.is_finished() { return }
  letter = @wall.board.pegs.get(spot) else return
  if @wall.board.choose(@climb.ghost, letter) == spot {
    add_letter(letter)
  } else {
    refuse(remarks.on_refused_peg(@climb, spot, letter))
  }
}

pub fn remove_letter() {
  @reply = none
  @climb.remove_letter()
}

pub fn clear_draft() {
  @reply = none
  @climb.respell("")
}

pub fn play() {
  if @climb.draft.is_empty() { return }
  @climb.play() catch refusal {
    refuse(remarks.on_refused_word(@climb, refusal))
    return
  }

  @reply = none
  @setbacks = Setbacks()
  save()
}

pub fn undo_word() {
  @reply = none
  @setbacks.note_undo(current_attempt())
  @climb.undo_word()
  save()
}

pub fn start_over() {
  @setbacks.note_start_over(current_attempt())
  resume(Attempt { restarts: @restarts.saturating_add(1) })
  save()
}

pub fn redo() {
  resume(@setbacks.redo(current_attempt()) else return)
  save()
}

// Every press is saved, even if the count is as it was. That's how a tab that has slept finds out
// that its climb has changed, and the save then withdraws the answer.
pub fn give_hint() {
  before = copy @climb.draft
  show_hint()
  @hints = count_hint(@hints, changes_draft: @climb.draft != before)
  save()
}

// Spells one more letter of a word that leads to the top, or says why it doesn't.
fn show_hint() {
  found = plan_for_hint(@wall, @climb, @moves, @plan) else {
    refuse(remarks.complaint("The puppet can't see a way up from here. Undo a word."))
    return
  }

  draft = hinted_draft(@climb.draft, found[@climb.moves.size])
  @plan = found
  @reply = none
  if draft == @climb.draft {
    @reply = Remark { text: "{draft.upper_ascii()} leads to the top. Press Climb.", tone: :good }
  } else {
    @climb.respell(draft)
  }
}
