import icons { Icon }
import widgets/dialog
import widgets/shortcuts
import ../commands

pub view Rules() {
  <ol class="rules">
    <li>
      <strong>"Stack the rings."</strong>
      " Pick one, or drag it to the wheel. Pick it again to take it off. Two rings join only where their rims have the same number."
    </li>
    <li>
      <strong>"Flip them."</strong>
      " The "
      <Icon name={icons.arrow_up_down}/>
      " button turns a ring upside down. It holds just as much, but the cups over and under its blue line change places. A ring that only fits upside down flips itself."
    </li>
    <li>
      <strong>"Pour."</strong>
      " The jugs go in from left to right, and each has to stop exactly on a line. Any shape that meets every line wins, and plain rings may be left over."
    </li>
    <li>
      <strong>"Use the board."</strong>
      " Lift moves a ring there, with any that are over it in the urn, and they join under the piece that's waiting. The piece's figures are the cups between its ends and its lines. Put on moves all of it to the top of the urn, and Turn over turns it upside down. Pick one of its rings to return that to the shelf, with those under it."
    </li>
  </ol>
}

pub view Help(on.close) {
  <dialog.Dialog aria-label="How to play" on.close={on.close()}>
    // Otherwise the button takes the focus, and a short screen scrolls down to it.
    <h2 tabindex="-1" autofocus>"How to play"</h2>
    <Rules/>
    <p class="sharing">
      <Icon name={icons.share_2}/>
      <strong>" Share"</strong>
      " copies a link to your urn and piece as they stand, so that a friend can play on from there."
    </p>
    <shortcuts.Sheet commands={commands.all}/>
    <footer><button class="primary" on.click={on.close()}>"Back to the wheel"</button></footer>
  </dialog.Dialog>
}
