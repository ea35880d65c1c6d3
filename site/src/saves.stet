// Keeps the game in the browser's storage, and follows what other tabs save there.
import storage
import ./rules/levels { Level, nights }
import ./rules/progress { Attempt, Best, Hauls, Progress }

// `on.load` runs whenever the climb that's shown has to be replaced by the one in `attempt`.
pub helper saved_game(on.load) {
  live progress_slot = storage.slot("progress", Progress(), on.outside_change: catch_up())
  live hauls_slot = storage.slot("spools", Hauls())
  pub live records = @progress_slot.value
  pub live hauls = @hauls_slot.value

  // The wall that this tab is on.
  pub var level = levels.find(@records.current) else nights[0]

  // That wall's save, as this tab last read or wrote it.
  pub var attempt = Attempt {}

  pub fn load() {
    @attempt = @records.attempt(@level.id)
    on.load()
  }

  // Goes to a wall. If this tab is already there, its climb stays unless another has changed it.
  pub fn open(chosen: Level) {
    @progress_slot.change(it => it.current = chosen.id)
    if chosen == @level {
      catch_up()
    } else {
      @level = chosen
      load()
    }
  }

  // Follows what another tab has done on this wall. If it has only pressed Hint, there's just a new
  // count to show. Nothing is loaded then, so this tab keeps its draft, Hint's answer and Redo.
  fn catch_up() {
    newest = @records.attempts.get(@level.id) else return
    if newest.words == @attempt.words and not newest.has_restarted_since(@attempt) {
      @attempt = newest
    } else {
      load()
    }
  }

  // Saves an attempt, and its `finish` if it has reached the top. A tab that the browser has frozen
  // doesn't hear of other tabs' saves. If it has missed one, this loads that and returns false.
  pub fn save(changed: Attempt, finish: Best?) -> Bool {
    (id, seen) = (@level.id, @attempt)
    is_saved = @progress_slot.change(it => {
      it.current = id
      if not it.record_attempt(id, changed, seen: seen) { return false }
      if finish is some(best) { it.record_finish(id, best) }
      true
    })

    if is_saved { @attempt = changed } else { load() }
    is_saved
  }

  pub fn record_haul(spools: Int) {
    id = @level.id
    @hauls_slot.change(it => it.record(id, spools))
  }
}
