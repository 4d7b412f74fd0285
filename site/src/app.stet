import ./game
import ./pictures/cutaway { Glazes }
import ./views/shelf { Shelf }
import ./views/stage { Stage }

view Page() {
  <div class="workshop">
    <Glazes/>
    <header><h1>"The Measuring Urn"</h1></header>
    <main>
      <section class="niche" aria-label="The wheel"><Stage/></section>
      <section class="bench" aria-label="The bench">
        <h2>{game.puzzle.name}</h2>
        <Shelf/>
      </section>
    </main>
  </div>
}
