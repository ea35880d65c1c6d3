// Takes the keys' place once the puppet is home.
import icons { Icon }
import widgets/toasts
import ../game
import ../remarks { out_of_four }
import ../rules/spools { wakes_maker }
import ../rules/stars { Star, star_row }
import ../today

pub view Ending() {
  <section class="ending">
    <h2 role="alert">"Home in {game.result.words.with_noun("word", "words")}"</h2>
    <ul class="stars">
      for star in Star.all {
        is_earned = game.result.earns(star)
        <li class.earned={is_earned}>
          <b role="img" aria-label={if is_earned { "Earned" } else { "Missed" }}>
            if is_earned { "★" } else { "☆" }
          </b>
          <span>{star.label}</span>
        </li>
      }
    </ul>
    <p class="haul">
      <strong>"{out_of_four(game.taken.size)} spools"</strong>
      if wakes_maker(game.climb, game.taken) {
        " · The maker wakes: “Welcome home!”"
      } else {
        " · The maker sleeps on."
      }
    </p>
    <p class="verse">"This wall was lettered around " <q>{game.wall.verse.join(" ")}</q></p>
    <div class="onward">
      <button on.click={await copy_result()}><Icon name={icons.share_2}/>"Copy result"</button>
      if game.level.next() is some(next) {
        <button class="primary" on.click={game.open(next)}>"Next night"</button>
      } else if game.level != today.level {
        <button class="primary" on.click={game.open(today.level)}>"Today's wall"</button>
      }
    </div>
  </section>
}

// It leaves out the words themselves, so that it spoils nothing for a friend.
fn copy_result() {
  (level, result) = (game.level, game.result)
  (words, spools) = (result.words.with_noun("word", "words"), out_of_four(game.taken.size))
  summary = """
    The Marionette Climbs, {level.heading}: {level.title}
    {star_row(result.stars())} {words}, par {result.par}, {spools} spools
    """
  if await Clipboard.write(summary) {
    toasts.show("Copied. Send it to a friend!", kind: :success)
  } else {
    toasts.show("This browser wouldn't copy it.", kind: :error)
  }
}
