import widgets/dialog
import ../rules/dictionary { longest_word, shortest_word }

pub view Help(on.close) {
  <dialog.Dialog aria-label="How to play" on.close={on.close()}>
    <h2 tabindex="-1" autofocus>"How to play"</h2>
    <p>"The puppet's strings are cut. Spell it up to its maker."</p>
    <p>
      <strong>"Each letter moves one limb: "</strong>
      "left hand, right hand, left foot, right foot, and round again. The limb takes the highest "
      "free peg in reach that bears the letter, and a ghost shows where you'd end up."
    </p>
    <p>
      <strong>"Only a word makes the puppet climb. "</strong>
      "It needs {shortest_word} to {longest_word} letters, and has to end in a pose from which "
      "another word can begin. The pegs that you can take have a ring, "
      "and those that lead to a word are lit. A few coarse or doubtful words get no light."
    </p>
    <p>
      <strong>"End a word with a hand on the top row, "</strong>
      "in as few words as you can. Long words and high pegs climb fastest. Bring the feet along, "
      "or the hands will run out of reach."
    </p>
    <p>
      <strong>"Each limb has a spool to fetch. "</strong>
      "It hangs under a peg, in that limb's color and with its initials, such as LF for left foot. "
      "Land that limb on the peg, at any letter of a word, and climb the word to take it. "
      "A spool glows with white rays while the lit pegs lead to a word that takes it. "
      "That isn't a hint. "
      "You can finish without any, but the maker wakes only for all four."
    </p>
    <p>
      <strong>"Redo takes back Undo word or Start over, "</strong>
      "newest first, until you climb another word. A dropped climb brings back its hint count."
    </p>
    <p class="muted">
      "Type, or tap the pegs. " <kbd>"Enter"</kbd> " climbs, " <kbd>"Backspace"</kbd>
      " deletes a letter, and "
      <kbd>"Esc"</kbd>
      " clears them all. To look along a tall wall, drag it, scroll it, or press "
      <kbd>"↑"</kbd> " and " <kbd>"↓"</kbd> "."
    </p>
    <footer><button class="primary" on.click={on.close()}>"Got it"</button></footer>
  </dialog.Dialog>
}
