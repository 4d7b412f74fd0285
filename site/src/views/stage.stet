// The niche's picture: the potter's wheel, and whatever stands on it.
import page
import ../game
import ../hand
import ../pictures/profile
import ../pictures/staging { Scale }
import ../pictures/tags
import ../pour
import ../words
import ./brief { Brief }
import ./open_urn { OpenUrn }
import ./turning_urn { TurningUrn }

const closest_zoom = 1.2

// The tallest that an urn is drawn. Until it's finished, there has to be room over it for a jug.
live headroom = if pour.phase == :won { 540.0 } else { 465.0 }

// That room is enough for the preview of a ring, but not of a piece.
live previews_piece = hand.is_offering_piece and pour.phase is :dry | :missed(_)

live height = profile.height(game.urn)
  + if @previews_piece { profile.height(game.piece) } else { 0.0 }

// The view draws back as the urn grows.
live zoom = @headroom / max(@height, @headroom / closest_zoom)

pub view Stage() {
  var tags_enlarged = 1.0

  task fit_tags {
    // A large window needs no measuring, which lets most tests stay in the simulated browser.
    while Window.matches_media("(min-width: 70rem) and (min-height: 40rem)") {
      await Window.wait_for(["resize"])
    }

    await page.watch_rect(".stage", found => {
      box = found else return
      pixels_a_unit = min(box.width / staging.width, box.height / staging.height)
      if pixels_a_unit > 0.0 { @tags_enlarged = tags.enlargement(pixels_a_unit) }
    })
  }

  <svg
    class="stage"
    viewBox="{-staging.to_side} {-staging.to_top} {staging.width} {staging.height}"
    role="img"
    aria-label={words.describe_urn(game.urn)}
  >
    <g class="zoom" style.scale="{@zoom}">
      <Wheel/>
      if pour.phase == :won {
        <TurningUrn/>
      } else {
        <OpenUrn scale={Scale { zoom: @zoom, enlarged: @tags_enlarged }}/>
      }
    </g>
    if game.urn.is_empty() and not @previews_piece { <Brief/> }
  </svg>
}

view Wheel() {
  <g transform="translate(0 10)">
    <path class="wheel-side" d="M -165 0 v 14 a 165 25 0 0 0 330 0 v -14 Z"/>
    <ellipse class="wheel-top" rx="165" ry="25"/>
    for groove in 1..=3 {
      radius = 10.0 + 40.0 * F64(groove)
      <ellipse class="groove" rx={radius} ry={radius * profile.tilt}/>
    }
  </g>
}
