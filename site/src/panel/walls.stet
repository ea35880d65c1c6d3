// The dialog for choosing a wall.
import widgets/dialog
import ../game
import ../remarks { out_of_four }
import ../rules/levels { Level, find, nights }
import ../rules/stars { star_row }
import ../today

pub view WallChooser(on.close) {
  live ids = game.records.ids_on_offer((nights + [today.level]).map(level => level.id))

  <dialog.Dialog aria-label="Choose a wall" on.close={on.close()}>
    <h2>"Choose a wall"</h2>
    <p class="muted">"Every evening, the cat knocks the puppet off the bench again."</p>
    <ul class="walls">
      for level in @ids.filter_map(id => find(id)) {
        <li>
          <WallButton
            level={level}
            on.choose={
              game.open(level)
              on.close()
            }
          />
        </li>
      }
    </ul>
    <footer><button on.click={on.close()}>"Close"</button></footer>
  </dialog.Dialog>
}

view WallButton(level: Level, on.choose) {
  <button class="plain" aria-current={level == game.level} on.click={on.choose()}>
    <small>{level.heading}</small>
    <strong>{level.title}</strong>
    if game.records.bests.get(level.id) is some(best) {
      <span class="record best">
        "{star_row(best.stars)} {best.words.with_noun("word", "words")}"
      </span>
      if game.hauls.most.get(level.id) is some(spools) {
        <span class="haul">"{out_of_four(spools)} spools"</span>
      }
    } else if game.records.attempt(level.id).words.is_empty() {
      <span class="record">"Not climbed"</span>
    } else {
      <span class="record">"Partway up"</span>
    }
  </button>
}
