// The page's title, and the buttons that aren't moves in a puzzle.
import icons { Icon }
import ../rules/collection { urn_count }
import ../sound
import ./cabinet { Cabinet }
import ./help { Help }
import ./share { ShareButton }

type Overlay = cabinet | help

pub view Masthead() {
  var overlay: Overlay? = none

  <header class="masthead">
    <h1>"The Measuring Urn"</h1>
    <button aria-label="Cabinet" on.click={@overlay = :cabinet}>
      <Icon name={icons.amphora}/>
      <span class="wide-only">"Cabinet"</span>
      <span class="tally">"{cabinet.finished_count}/{urn_count}"</span>
    </button>
    <ShareButton/>
    <button
      class="ghost icon"
      aria-label="Turn the sound {if sound.is_muted { "on" } else { "off" }}"
      on.click={sound.toggle()}
    >
      <Icon name={if sound.is_muted { icons.volume_x } else { icons.volume_2 }}/>
    </button>
    <button class="ghost icon" aria-label="How to play" on.click={@overlay = :help}>
      <Icon name={icons.circle_question_mark}/>
    </button>
  </header>
  if @overlay == :cabinet { <Cabinet on.close={@overlay = none}/> }
  if @overlay == :help { <Help on.close={@overlay = none}/> }
}
