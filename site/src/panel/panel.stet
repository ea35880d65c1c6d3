// What stands beside the picture: the score, the word and the controls.
import icons { Icon }
import ../game
import ./speller { Speller }

pub view Panel() {
  <div class="panel">
    <Score/>
    <Speller/>
    <Tools/>
    <ol class="climbed" aria-label="Words climbed">
      for i, move in game.climb.moves key i { <li>{move.word}</li> }
    </ol>
  </div>
}

view Score() {
  <dl class="score">
    <div><dt>"Rows to go"</dt><dd>"{game.rows_left}"</dd></div>
    <div><dt>"Words"</dt><dd>"{game.climb.moves.size}"</dd></div>
    <div><dt>"Par"</dt><dd>"{game.wall.par()}"</dd></div>
  </dl>
}

view Tools() {
  live is_at_start = game.climb.moves.is_empty()

  <div class="tools">
    <button class="ghost" disabled={@is_at_start} on.click={game.take_back()}>
      <Icon name={icons.undo_2}/>"Undo word"
    </button>
    <button class="ghost" disabled={@is_at_start} on.click={game.start_over()}>
      <Icon name={icons.rotate_ccw}/>"Start over"
    </button>
  </div>
}
