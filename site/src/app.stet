import icons { Icon }
import ./game
import ./pictures/cutaway { Glazes }
import ./pour
import ./views/jug_row { JugRow }
import ./views/shelf { Shelf }
import ./views/stage { Stage }

view Page() {
  <div class="workshop">
    <title>"{game.puzzle.name} · The Measuring Urn"</title>
    <Glazes/>
    <header><h1>"The Measuring Urn"</h1></header>
    <main>
      <section class="niche" aria-label="The wheel">
        <Stage/>
        <footer>
          <p class="message" role="status">{game.message}</p>
          if pour.phase == :won {
            <a class="button next" href="?urn={game.chosen.next().code()}">
              "Next urn"<Icon name={icons.arrow_right}/>
            </a>
          }
        </footer>
      </section>
      <section class="bench" aria-label="The bench">
        <h2>{game.puzzle.name}</h2>
        <div class="table">
          <JugRow/>
          <button class="primary pour" disabled={not game.can_pour} on.click={game.pour_jugs()}>
            <Icon name={icons.droplets}/>"Pour"
          </button>
        </div>
        <Shelf/>
      </section>
    </main>
  </div>
}
