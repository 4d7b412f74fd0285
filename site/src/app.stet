// The Measuring Urn. The rules are in rules/, the state is in this folder, and views/ draws it.
import icons { Icon }
import widgets/shortcuts
import widgets/toasts
import ./address  // Its task opens the puzzle.
import ./commands
import ./game
import ./hand
import ./message
import ./moves
import ./pictures/cutaway { Glazes }
import ./pour
import ./progress
import ./sound
import ./views/board { Board }
import ./views/carried_ring { CarriedRing }
import ./views/help { Rules }
import ./views/jug_row { JugRow }
import ./views/masthead { Masthead }
import ./views/share
import ./views/shelf { Shelf }
import ./views/stage { Stage }

// No handler can save a win in any way but the one that rules/records.stet makes its claims about.
// drop_damage only writes back what was saved already.
claim never uses Storage.set except [
  progress.keep_win,
  progress.keep_on_wheel,
  progress.drop_damage,
  sound.toggle,
]

with sound.Speaker = sound.WebAudio {}
with share.Copier = share.BrowserCopier {}

view Page() {
  var keys = shortcuts.Listener()

  <div
    class="workshop"
    on.keydown.escape={hand.let_go()}
    on.touchmove={if hand.drag.is_lifted { event.prevent_default() }}
    on.keydown={if @keys.press(event, commands.all) is some(command) { commands.run(command) }}
  >
    <title>"{game.puzzle.name} · The Measuring Urn"</title>
    <Glazes/>
    <Masthead/>
    <main>
      <Niche/>
      <Workbench/>
    </main>
    <CarriedRing/>
    <toasts.ToastList/>
  </div>
}

view Niche() {
  <section class="niche" aria-label="The wheel">
    <Stage/>
    <Board/>
    <footer>
      <p class="message" role="status">{message.text}</p>
      if pour.phase == :won {
        <a class="button next" href="?urn={game.chosen.next(game.next_seed).code()}">
          "Next urn"<Icon name={icons.arrow_right}/>
        </a>
      }
    </footer>
  </section>
}

view Workbench() {
  <section class="bench" aria-label="The bench">
    <header>
      <h2>{game.puzzle.name}</h2>
      <Tools/>
    </header>
    <div class="table">
      <JugRow/>
      <button class="primary pour" disabled={not game.can_pour} on.click={game.pour_jugs()}>
        <Icon name={icons.droplets}/>"Pour"
      </button>
    </div>
    <Shelf/>
    // The first piles are small enough to leave room for the rules.
    if game.puzzle.pile.size <= 4 { <Rules/> }
  </section>
}

view Tools() {
  <div class="tools">
    <button
      class="ghost"
      aria-label="Undo"
      disabled={not game.can_undo}
      on.click={game.undo_move()}
    >
      <Icon name={icons.undo_2}/><span class="wide-only">"Undo"</span>
    </button>
    <button
      class="ghost"
      aria-label="Start over"
      disabled={not game.has_begun}
      on.click={moves.start_over()}
    >
      <Icon name={icons.rotate_ccw}/><span class="wide-only">"Start over"</span>
    </button>
    <button class="ghost" disabled={not moves.can_hint} on.click={moves.take_hint()}>
      <Icon name={icons.lightbulb}/>"Hint"
    </button>
  </div>
}
