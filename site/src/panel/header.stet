import icons { Icon }
import ../game
import ../sound
import ./help { Help }
import ./walls { WallChooser }

pub view Header() {
  var is_choosing = false
  var shows_help = false

  <header>
    <h1>"The Marionette Climbs"</h1>
    <button class="ghost wall-name" aria-haspopup="dialog" on.click={@is_choosing = true}>
      "{game.level.heading} · {game.level.title}"<Icon name={icons.chevron_down}/>
    </button>
    <button
      class="ghost icon"
      aria-label="Mute"
      data-tip="Mute"
      aria-pressed={sound.is_muted}
      on.click={sound.toggle()}
    >
      <Icon name={if sound.is_muted { icons.volume_x } else { icons.volume_2 }}/>
    </button>
    <button
      class="ghost icon"
      aria-label="Help"
      data-tip="How to play"
      on.click={@shows_help = true}
    >
      <Icon name={icons.circle_question_mark}/>
    </button>
  </header>
  if @shows_help { <Help on.close={@shows_help = false}/> }
  if @is_choosing { <WallChooser on.close={@is_choosing = false}/> }
}
