// The cabinet shows each urn that the player has finished, in the shape that they gave it.
import icons { Icon }
import widgets/dialog
import ../game
import ../pictures/fired_urn { FiredUrn }
import ../pictures/profile
import ../progress
import ../rules/choice { Choice }
import ../rules/collection { urn_count }
import ../rules/potter { PileSize }
import ../rules/ring { Cups, Ring }

live choices = List.filled_by(urn_count, at => Choice.numbered(at + 1))
pub live finished_count = @choices.count(chosen => not progress.wins(chosen).is_empty())

pub view Cabinet(on.close) {
  <dialog.Dialog class="cabinet" aria-label="The cabinet" on.close={on.close()}>
    <header>
      <h2>"The cabinet"</h2>
      <p>"{@finished_count} of {urn_count} finished"</p>
      <button class="ghost icon" aria-label="Close" on.click={on.close()}>
        <Icon name={icons.x}/>
      </button>
    </header>
    <ol>
      for chosen in @choices key chosen.code() { <Exhibit chosen={chosen} on.open={on.close()}/> }
    </ol>
    <nav aria-label="Fresh piles">
      <p>
        <strong>"The potter never stops."</strong>
        " Ask for a fresh pile, and send its address to a friend."
      </p>
      for size in PileSize.all {
        <a
          class="button"
          href="?urn={game.chosen.another_pile(size, game.next_seed).code()}"
          on.click={on.close()}
        >
          "{size.rings + size.spares} rings"
        </a>
      }
    </nav>
  </dialog.Dialog>
}

view Exhibit(chosen: Choice, on.open) {
  live puzzle = chosen.puzzle()
  live wins = progress.wins(chosen)

  <li>
    <a
      href="?urn={chosen.code()}"
      aria-current={if chosen == game.chosen { "page" }}
      on.click={on.open()}
    >
      if @wins.last() is some(urn) {
        <Finished urn={urn} jugs={@puzzle.jugs}/>
      } else {
        <Unmade number={chosen.code()}/>
      }
      <strong>{@puzzle.name}</strong>
      <small>"{@puzzle.pile.size} rings, {@puzzle.jugs.size} jugs"</small>
    </a>
  </li>
}

view Finished(urn: [Ring], jugs: [Cups]) {
  live size = max(profile.height(urn) + 50.0, 400.0)

  <svg
    class="finished"
    viewBox="{-@size / 2.0} {30.0 - @size} {@size} {@size}"
    role="img"
    aria-label="Finished"
  >
    <FiredUrn urn={urn} jugs={jugs} turn={0.25}/>
  </svg>
}

// A lump of clay, which gives nothing away about the urn's shape.
view Unmade(number: Str) {
  <svg viewBox="-50 -95 100 100" aria-hidden="true">
    <path class="lump" d="M -29 0 C -36 -18 -22 -44 -2 -44 C 22 -46 36 -20 30 0 Q 0 6 -29 0 Z"/>
    <text y="-19">{number}</text>
  </svg>
}
