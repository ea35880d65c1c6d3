import widgets/dialog
import widgets/toasts
import widgets/tooltips
import ./game
import ./panel/header { Header }
import ./panel/panel { Panel }
import ./rules/dictionary { Letter }
import ./rules/hints
import ./stage { Stage, look_along }

// Nothing looks for a way up without counting as a hint.
claim never uses hints.plan_ignoring_spools except [game.give_hint]
claim never uses hints.plan_for_hint except [game.give_hint]

// A click never leaves the focus on a button, so that Enter goes on meaning "climb".
view Page() {
  <main
    id="game"
    class="game dark"
    tabindex="-1"
    on.keydown={press(event)}
    on.keydown.up.prevent={look_along(2)}
    on.keydown.down.prevent={look_along(-2)}
    on.mousedown.prevent={Window.focus("game")}
  >
    <Header/>
    <div class="stage"><Stage/></div>
    <Panel/>
    <dialog.ConfirmDialog/>
    <toasts.ToastList/>
    <tooltips.Tooltips/>
  </main>
}

fn press(event: KeyEvent) {
  if event.ctrl or event.meta or event.alt { return }
  match event.key {
    "Backspace" => game.remove_letter()
    "Escape" => game.clear_draft()
    "Enter" if event.target_is_self => game.play()
    else => game.add_letter(letter_of(event.key) else return)
  }

  // Enter presses whichever button has the focus, so typing takes the focus away from it.
  event.prevent_default()
  Window.focus("game")
}

fn letter_of(key: Str) -> Letter? {
  if key.size == 1 { Letter.of(key.lower_ascii()[0]) } else { none }
}
