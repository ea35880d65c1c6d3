// What stands beside the picture: the score, the word and the controls.
import icons { Icon }
import widgets/dialog
import ../game
import ../remarks { out_of_four }
import ./ending { Ending }
import ./speller { Speller }

pub view Panel() {
  <div class="panel">
    <Score/>
    if game.climb.is_finished() { <Ending/> } else { <Speller/> }
    <Tools/>
    <Story/>
  </div>
}

view Story() {
  if game.climb.moves.is_empty() {
    <p class="story">
      "Its strings are cut, and its maker sleeps at the bench above. "
      "Each letter moves one limb, but only a whole word can lift a puppet."
    </p>
  } else {
    <ol class="climbed" aria-label="Words climbed">
      for i, move in game.climb.moves key i { <li>{move.word}</li> }
    </ol>
  }
}

view Score() {
  <dl class="score">
    <div><dt>"Rows to go"</dt><dd>"{game.rows_left}"</dd></div>
    <div><dt>"Words"</dt><dd>"{game.climb.moves.size}"</dd></div>
    <div><dt>"Par"</dt><dd>"{game.wall.par()}"</dd></div>
    <div><dt>"Hints"</dt><dd>"{game.result.hints}"</dd></div>
    <div><dt>"Spools"</dt><dd>{out_of_four(game.taken.size)}</dd></div>
  </dl>
}

fn start_over() {
  if game.climb.moves.size > 1 {
    question = "Drop back to the floor?"
    decline = if game.climb.is_finished() { "Stay home" } else { "Keep climbing" }
    if not await dialog.confirm(question, accept: "Drop", decline: decline) { return }
  }

  game.start_over()
}

view Tools() {
  live is_at_start = game.climb.moves.is_empty()

  <div class="tools">
    <button class="ghost" disabled={game.climb.is_finished()} on.click={game.give_hint()}>
      <Icon name={icons.lightbulb}/>"Hint"
    </button>
    <button class="ghost" disabled={@is_at_start} on.click={game.undo_word()}>
      <Icon name={icons.undo_2}/>"Undo word"
    </button>
    <button class="ghost" disabled={not game.can_redo} on.click={game.redo()}>
      <Icon name={icons.redo_2}/>"Redo"
    </button>
    <button
      class="ghost"
      disabled={@is_at_start and game.result.hints == 0}
      on.click={await start_over()}
    >
      <Icon name={icons.rotate_ccw}/>"Start over"
    </button>
  </div>
}
