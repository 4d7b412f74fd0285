// The button that copies a link to the urn and the piece as they stand.
import browser
import icons { Icon }
import widgets/dialog
import widgets/toasts
import ../game
import ../rules/link

pub view ShareButton() {
  // A link that the browser wouldn't copy.
  var refused: Text? = none

  action share() {
    restart if running

    here = window.location
    address = "{here.origin}{here.pathname}{link.query(game.chosen, game.bench)}"
    match await Copier.write(address) {
      :copied => toasts.show("Link copied.")
      else => @refused = address
    }
  }

  <button class="ghost" aria-label="Share" on.click={share()}>
    <Icon name={icons.share_2}/><span class="wide-only">"Share"</span>
  </button>
  if @refused is some(address) {
    <CopyByHand address={address} on.close={@refused = none}/>
  }
}

view CopyByHand(address: Str, on.close) {
  <dialog.Dialog aria-label="Share this urn" on.close={on.close()}>
    <h2>"Share this urn"</h2>
    <label>
      "Copy this link, and send it to a friend."
      <textarea readonly autofocus value={address} on.mount={element.select()}></textarea>
    </label>
    <footer><button class="primary" on.click={on.close()}>"Back to the wheel"</button></footer>
  </dialog.Dialog>
}

// A test refuses to copy through this.
pub port Copier {
  write(text: Str) within forever -> copied | refused
}

pub data BrowserCopier {}

pub BrowserCopier is Copier {
  fn write(self, text: Str) -> Copier.write {
    if await Clipboard.write(text) { :copied } else { :refused }
  }
}
