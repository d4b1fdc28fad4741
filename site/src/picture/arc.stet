// The ball, its dotted arc, and the marks on deck that show where it will come down.
import ../rules/ball { turns_to_bat, turns_to_bounce }
import ../rules/course { Course }
import ./chalk { Point, center }
import ./shot { Shot, dots, shadow_on }

pub view Arc(ahead: Course, behind: Course = Course {}) {
  <path class="dots behind" d={dots(behind)}/>
  <path class="dots ahead" d={dots(ahead)}/>
}

pub view Ball(at: Point) {
  <circle class="ball" r="11" transform={at.translation()}/>
}

pub view StruckBall(shot: Shot) {
  live ground = shadow_on(shot.flight, shot.progress)

  <Arc ahead={shot.ahead} behind={shot.behind}/>
  if shot.is_lost {
    <g class="fall" transform={@ground.translation()}>
      if shot.is_over_sea {
        <ellipse cy="8" rx="24" ry="10"/>
        <ellipse cy="8" rx="40" ry="18" opacity="0.5"/>
      }
      <path d="M-18 -14 l-9 -12 M0 -20 v-15 M18 -14 l9 -12"/>
    </g>
  } else {
    <ellipse class="shadow" rx="13" ry="5" transform={@ground.translation()}/>
  }
  <Ball at={shot.ball()}/>
}

// Each mark is in the color of what has to be there.
pub view Marks(ahead: Course) {
  if ahead.square(turns_to_bounce) is some(bounce) {
    <path
      class="cross bold of-table"
      d="M-17 -16 Q0 -2 18 17 M17 -17 Q-2 0 -17 17"
      transform={center(bounce).translation()}
    />
  }
  if ahead.square(turns_to_bat) is some(bat) {
    <path
      class="ring of-{if ahead.legs[0].striker == :player { "sleeper" } else { "player" }}"
      d="M10 -56 C-74 -62 -76 54 -2 55 C72 57 76 -48 -10 -50"
      transform={center(bat).translation()}
    />
  }
}
