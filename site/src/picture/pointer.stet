// Points from the picture's edge to a ball that has left it. Where that edge is depends on the
// layout, so pointer.css works out whether the pointer shows, and where.
import ../panels/arrow { Arrow }
import ./chalk { Point }
import ./shot { Shot, shadow_on }

// `middle` is the middle of the drawing.
pub view Pointer(shot: Shot, middle: Point) {
  live ball = shot.ball().moved(-middle.x, -middle.y)
  live shadow = shadow_on(shot.flight, shot.progress).moved(-middle.x, -middle.y)

  <div
    class="pointer"
    style.--ball-x="{@ball.x}"
    style.--ball-y="{@ball.y}"
    style.--shadow-x="{@shadow.x}"
    style.--shadow-y="{@shadow.y}"
    style.--dx="{shot.flight.heading.dx}"
    style.--dy="{shot.flight.heading.dy}"
  >
    <Arrow heading={shot.flight.heading}/>
  </div>
}
