// The word that's being spelled, and the keys to spell it with.
import icons { Icon }
import ../game
import ../paint/puppet { color_of }
import ../remarks { capital }
import ../rules/dictionary { Letter, longest_word }
import ../rules/pose { Limb, limb_after }

pub view Speller() {
  <div class="speller" style.--limb={color_of(game.climb.ghost.next)}>
    <Slots/>
    <p role="status" class="remark {game.remark.tone.name}">{game.remark.text}</p>
    <div class="keys" role="group" aria-label="Letters">
      <div><Keys letters="qwertyuiop"/></div>
      <div><Keys letters="asdfghjkl"/></div>
      <div>
        <button class="plain erase" aria-label="Delete a letter" on.click={game.remove_letter()}>
          <Icon name={icons.delete}/>
        </button>
        <Keys letters="zxcvbnm"/>
        <button class="plain climb" class.ready={game.can_climb} on.click={game.play()}>
          "Climb"
        </button>
      </div>
    </div>
  </div>
}

fn limb_for(position: Int, first: Limb) -> Limb {
  if position == 0 { first } else { limb_for(position - 1, limb_after(first)) }
}

// Each slot names the limb that its letter moves.
view Slots() {
  <ol class="slots" aria-label="Your word">
    for position in 0..longest_word {
      limb = limb_for(position, game.climb.pose().next)
      letter = game.climb.draft.bytes.get(position)
      <li
        style.--limb={color_of(limb)}
        class.filled={letter is not none}
        aria-current={if position == game.climb.draft.size { "step" } else { none }}
      >
        <b>{letter.map(capital) else ""}</b>
        <small>{limb.label}</small>
      </li>
    }
  </ol>
}

view Keys(letters: Str) {
  for letter in letters.bytes.filter_map(byte => Letter.of(byte)) {
    choice = game.choices.first_where(it => it.letter == letter)
    <button
      class="plain letter"
      class.lit={choice?.is_lit else false}
      disabled={choice is none}
      on.click={game.add_letter(letter)}
    >
      {capital(letter)}
    </button>
  }
}
