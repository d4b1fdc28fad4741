// Things that are only there to be looked at.
import ../rules/deck { Deck }
import ./chalk { Point, wobble }
import ./hull
import ./measures { deck_length, span }

const flag_colors: List<Literal> = ["of-sleeper", "of-player", "of-table", "of-sea", "of-piano"]
const flags_per_swag = 7
const swag_length = deck_length / 2.0

// An anchor and two gulls at the bow, and a lifebuoy at the stern.
pub view Trimmings(deck: Deck) {
  live keel = hull.keel_y(deck)

  <g class="trimming" transform="translate({deck_length + 80.0} {@keel})">
    <circle cy="-33" r="7"/>
    <path d="M0 -26 V34 M-15 -15 h30 M-28 8 Q-22 32 0 34 Q22 32 28 8 M-33 18 l5 -11 l10 7 M33 18 l-5 -11 l-10 7"/>
  </g>
  <g class="trimming" transform="translate(-31 {@keel})">
    <circle r="18"/>
    <circle r="9"/>
    <path class="bold" d="M0 -13 v-1 M0 13 v1 M-13 0 h-1 M13 0 h1"/>
  </g>
  <path class="trimming" d="M950 20 q14 -16 26 2 q14 -16 28 -3 M1000 -18 q9 -11 17 1 q9 -10 18 -2"/>
}

// The ship is dressed with flags when a rally is complete.
pub view Bunting(rows: Int) {
  <g class="bunting" transform="translate(0 {span(rows)})">
    for swag in 0..2 {
      <path class="fine" d="M{F64(swag) * swag_length} 0 q{swag_length / 2.0} 56 {swag_length} 0"/>
      for flag in 1..=flags_per_swag {
        share = F64(flag) / F64(flags_per_swag + 1)
        hook = Point { x: (F64(swag) + share) * swag_length, y: share * (1.0 - share) * 112.0 }
        <path
          class="flag solid {flag_colors[(swag * flags_per_swag + flag) % flag_colors.size]}"
          d="M-16 0 H16 L0 34 Z"
          transform="{hook.translation()} rotate({16.0 - share * 32.0 + wobble(hook.x) * 4.0})"
          style.animation-delay="{hook.x}ms"
        />
      }
    }
  </g>
}
