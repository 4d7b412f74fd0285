// The jugs in the order that they're poured, each with the level that it brings the urn to.
import icons { Icon }
import ../game
import ../pictures/liquids { Jug }
import ../pour
import ../rules/pouring
import ../rules/ring { Cups }
import ../words

pub view JugRow() {
  <ol class="jugs" aria-label="Jugs">
    for jug, cups in game.puzzle.jugs key jug {
      <JugPlace jug={jug} cups={cups} stop={pouring.stop(game.puzzle.jugs, jug)}/>
    }
  </ol>
}

view JugPlace(jug: Size, cups: Cups, stop: Int) {
  live scale = liquids.jug_scale(cups)
  live state = pour.state_of(jug)
  live is_empty = @state is :met | :missed

  <li class="jug-{@state.name}">
    <svg
      viewBox="-50 -100 108 102"
      role="img"
      aria-label="The {words.jug_name(jug)}, {words.cups(cups)}{if @is_empty { ", empty" } else { "" }}"
    >
      <g class="pot" transform="scale({@scale})">
        <Jug liquid={liquids.in_jug(jug)} is_empty={@is_empty}/>
      </g>
      <text y={-33.0 * @scale}>"{cups}"</text>
    </svg>
    <span class="stop">
      match @state {
        :met => <Icon name={icons.check}/><span class="sr-only">"met the line at "</span>
        :missed => <Icon name={icons.x}/><span class="sr-only">"found no line at "</span>
        else => <small>"to "</small>
      }
      "{stop}"
    </span>
  </li>
}
