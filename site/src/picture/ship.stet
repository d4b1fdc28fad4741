// The sea, and the parts of the ship that are bolted down.
import ../rules/deck { Deck }
import ../rules/grid { Square }
import ./chalk { Point, center, wobble }
import ./hull

fn waves(deck: Deck, parity: Int) -> Text {
  var path = ""
  for y in -1..=deck.ground.size {
    for x in -1..=9 {
      // The bow and the stern stick out beyond the deck's own squares.
      nearest = Square { x: x.clamp(0, deck.ground[0].size - 1), y }
      if deck.ground_at(nearest) != :sea or (x + y * 2).floor_mod(3) != parity { continue }
      seed = F64(x * 17 + y * 5)
      start = center(Square { x, y }).moved(wobble(seed) * 14.0 - 30.0, wobble(seed + 0.5) * 16.0)
      path += "M{start.pair()} q11 3 18 -9 q9 14 24 0 q6 11 18 9 "
    }
  }

  path
}

pub view Sea(deck: Deck) {
  <path class="waves of-sea" d={waves(deck, 0)}/>
  <path class="waves late of-sea" d={waves(deck, 1)}/>
}

// `lean` points downhill. The side that's uphill lifts out of the water, and shows its plating.
pub view Ship(deck: Deck, lean: Point) {
  live outline = hull.rails(deck) + hull.bows_and_sterns(deck)

  for i, depth in [9.0, 17.0] key i {
    <path class="plating" d={@outline} transform={Point {}.toward(lean, -depth).translation()}/>
  }
  <path class="seams" d={hull.seams(deck)}/>
  <path class="ends" d={hull.bows_and_sterns(deck)} fill="url(#planking)"/>
  <path class="rails" d={@outline}/>
  <pattern id="planking" width="400" height="25" patternUnits="userSpaceOnUse">
    <path class="seams" d="M0 12 h400"/>
  </pattern>
  for square in hull.squares_aboard(deck) key (square.x, square.y) {
    match deck.ground_at(square) {
      :bollard => <g class="bollard" transform={center(square).translation()}><Bollard/></g>
      :funnel => <g class="funnel" transform={center(square).translation()}><Funnel/></g>
      else => {}
    }
  }
}

view Bollard() {
  <ellipse class="shaded" cy="22" rx="31" ry="12"/>
  <path class="opaque" d="M-13 -14 V20 q13 8 26 0 V-14"/>
  <ellipse class="opaque" cy="-18" rx="21" ry="9"/>
  <path class="fine" d="M-15 1 q15 9 30 -2 M-15 9 q15 9 30 -2 q18 4 21 20"/>
}

view Funnel() {
  <path class="opaque" d="M-33 -36 L-29 31 q31 18 62 0 L27 -36"/>
  <path class="solid" d="M-32 -20 q30 16 60 0 l1 13 q-30 16 -60 0 z"/>
  <ellipse class="opaque" cx="-3" cy="-36" rx="30" ry="10"/>
  <path class="smoke fine" d="M-6 -42 c-10 -14 8 -20 -8 -27 c-14 -5 -16 8 -28 0 s-20 2 -28 -4"/>
}
