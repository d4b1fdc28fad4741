// The arc, the cross and the ring, and what's said of where the ball is heading.
import test_tabs { BrowserTab, css, wait }
import ../helpers { Silence, attribute_of, make, open_in, play, status, tool_for }
import ../rules/grid { Heading, Square }
import ../rules/rally { Move, Rally }
import ../rules/voyage { crossings }
import ../speaker { Speaker }
import ../words

with test_tabs, Speaker = Silence {}

// Some of these read the arc partway through a turn, which takes more frames.
const smoothly = 10

// A row and a column, counted from 1 at the top left.
type Place = (Int, Int)

data Drawn { arc: List<Place>, cross: Place? = none, ring: Place? = none }

// The square under a point such as "250 172". The ball flies up to 78 above its square's middle.
fn place_under(point: Str) -> Place {
  numbers = point.words().list().filter_map(word => word.to_float()?.floor().to_int())
  ((numbers[1] + 40).floor_div(100) + 1, numbers[0].floor_div(100) + 1)
}

fn place_of(tab: BrowserTab, selector: Str) -> Place? {
  transform = try attribute_of(tab, selector, "transform")
  place_under(transform.replace("translate(", "").replace(")", ""))
}

fn drawn(tab: BrowserTab) -> Drawn {
  path = tab.attribute(css(".dots.ahead"), "d") else panic("there's no arc")
  points = path.split('M').list()
  Drawn {
    arc: List.filled_by(points.size / 6, leg => place_under(points[leg * 6 + 6])),
    cross: place_of(tab, ".cross"),
    ring: place_of(tab, ".ring"),
  }
}

fn aim(tab: BrowserTab, way: Str) {
  tab.click("Swing")
  tab.hover("Swing {way}")
}

test "the arc bends at a wedged piano, before the swing, during it and after it" {
  tab = open_in(13, "n e n n w +w", frame_rate: smoothly)
  aim(tab, "up and left")
  serve = Drawn { arc: [(1, 5), (2, 4), (3, 3), (4, 2), (5, 1)], cross: (3, 3), ring: (5, 1) }
  expect drawn(tab) == serve
  tab.click("Swing up and left")
  wait(400ms)
  expect drawn(tab) == serve
  wait(1s)
  expect drawn(tab) == Drawn { ..serve, arc: serve.arc[1..] }
}

test "the arc shows the winning serve in Lullaby Strait" {
  tab = open_in(9, "+e s w s", frame_rate: smoothly)
  aim(tab, "down and right")
  expect drawn(tab)
    == Drawn { arc: [(5, 2), (4, 3), (3, 4), (2, 5), (1, 6)], cross: (3, 4), ring: (1, 6) }
}

test "the arc allows for a step that would hold the piano, until the step is undone" {
  tab = open_in(9, "+e s w s !se . . . . . . .", frame_rate: smoothly)
  straight = Drawn { arc: [(5, 2), (6, 1)], ring: (6, 1) }
  bent = Drawn { arc: [(5, 2), (4, 1)], ring: (4, 1) }
  expect drawn(tab) == straight
  tab.hover("Step right")
  expect drawn(tab) == bent
  always(
    () => drawn(tab) == bent,
    () => {
      tab.click("Step right")
      wait(400ms)
    },
  )
  wait(1s)
  tab.click("Undo")
  wait(1s)
  expect drawn(tab) == straight
}

test "the arc bends at a piano that has yet to roll into its way" {
  tab = open_in(9, frame_rate: smoothly)
  aim(tab, "down and right")
  expect drawn(tab)
    == Drawn { arc: [(3, 3), (2, 4), (1, 5), (0, 6), (-1, 7)], cross: (1, 5), ring: (-1, 7) }
}

test "the arc ends at the funnel, and nothing is asked for beyond it" {
  tab = open_in(1, "n e", frame_rate: smoothly)
  aim(tab, "right")
  expect drawn(tab) == Drawn { arc: [(2, 4), (2, 5)] } and tab.count(css(".need b")) == 0
  play(tab, "!e")
  expect drawn(tab) == Drawn { arc: [(2, 5)] } and tab.count(css(".need b")) == 0
  expect status(tab) == "The ball is heading for the funnel."
  play(tab, ".")
  expect status(tab).starts_with("Bong.") and place_of(tab, ".fall") == (2, 5)
}

// The funnel's drawing is 30 to each side of its square's middle, and 30 above and below.
fn is_on_the_funnel(point: Str) -> Bool {
  numbers = point.words().list().filter_map(word => word.to_float())
  (numbers[0] - 450.0).abs() <= 30.0 and (numbers[1] - 150.0).abs() <= 30.0
}

fn last_dot(tab: BrowserTab, selector: Str) -> Text {
  (tab.attribute(css(selector), "d") else "").cut_last('M').1 else panic("there's no arc")
}

// The funnel is the first, second or third square of these.
test "from any side, the arc ends against the funnel, before the swing and after the bong" {
  (moves, way, waits) = each(
    ("n e", Heading.e, "."),
    ("n e e", Heading.e, ""),
    ("n", Heading.e, ". ."),
    ("n n e e e", Heading.s, ""),
    ("n n e e e e", Heading.sw, ""),
    ("n n e e e e s", Heading.w, ""),
    ("s e", Heading.ne, "."),
    (". . . . . e e e", Heading.n, ""),
  )

  tab = open_in(1, moves, frame_rate: smoothly)
  aim(tab, way.words)
  aimed = last_dot(tab, ".dots.ahead")
  expect is_on_the_funnel(aimed)
  play(tab, "!{way.name} {waits}")
  expect status(tab).starts_with("Bong.") and last_dot(tab, ".dots.behind") == aimed
}

test "a ball that's hit out to sea is said to be heading there" {
  tab = open_in(4, "!n .", frame_rate: smoothly)
  expect status(tab) == "The ball is heading for the sea."
  play(tab, ".")
  expect status(tab).starts_with("Plop")
}

test "a missing table doesn't cut the arc short" {
  tab = open_in(1, "s", frame_rate: smoothly)
  aim(tab, "right")
  expect drawn(tab)
    == Drawn { arc: [(4, 3), (4, 4), (4, 5), (4, 6), (4, 7)], cross: (4, 5), ring: (4, 7) }
}

fn place(square: Square) -> Place { (square.y + 1, square.x + 1) }

// Plays a move and then waits, and lists where the ball goes until it's lost or reaches a bat.
fn really_flown(rally: Rally, move: Move) -> List<Place> {
  next = rally.after(move) else panic("the move was refused")
  match next.ball {
    :flying(ball) if ball.flown > 0 => [place(ball.at)] + really_flown(next, :wait)
    :flying(ball) | :lost(ball) => [place(ball.at)]
    :held => [place(next.deck.player)]
  }
}

fn expect_a_true_picture(tab: BrowserTab, rally: Rally, move: Move) {
  (shown, flown) = (drawn(tab), really_flown(rally, move))
  expect shown.arc[..min(flown.size, shown.arc.size)] == flown

  // Only the funnel cuts an arc short, and the marks are on its third and fifth squares.
  behind = if rally.ball is :flying(ball) { ball.flown } else { 0 }
  funnel =
    shown.arc.find_where(at => rally.deck.ground_at(Square { x: at.1 - 1, y: at.0 - 1 }) == :funnel)
  expect shown.arc.size == (funnel.map(at => at + 1) else (5 - behind))
  expect shown.cross == shown.arc.get(2 - behind) and shown.ring == shown.arc.get(4 - behind)
  if rally.ball is :flying(_) and move is not :wedge(_) {
    expect status(tab).contains("funnel") == (funnel is not none)
    mark = if shown.cross is none { shown.ring } else { shown.cross }
    ground = mark.map(at => rally.deck.ground_at(Square { x: at.1 - 1, y: at.0 - 1 }))
    expect status(tab).contains("the sea") == (funnel is none and ground == :sea)
  }
}

// The moves that have an arc to show.
fn moves_with_a_shot(rally: Rally) -> List<Move> {
  var moves: List<Move> = [:wait]
  for way in Heading.all { moves.extend([:step(way), :wedge(way), :swing(way)]) }
  moves.filter(move => rally.refusal(move) is none and rally.flight_with(move) is not none)
}

fn point_at(tab: BrowserTab, move: Move) {
  tab.click(tool_for(move))
  tab.hover(words.for_move(move))
}

// These crossings have all the pianos, and two of them have a funnel.
const obstructed = [9, 13, 15, 1]

type Strays = List<Move> where it.size <= 4

// It strays from a solution, since random play seldom keeps a ball up.
test "whichever move is shown, the ball follows its arc" (crossing: u8, turns: u8, strays: Strays) {
  set_time_limit(120s)
  number = obstructed[Int(crossing) % obstructed.size]
  (tab, route) = (open_in(number, frame_rate: smoothly), crossings[number - 1].route())
  var rally = crossings[number - 1].start()
  for move in route[..Int(turns) % route.size] + strays {
    rally = rally.after(move) else continue
    make(tab, move)
  }

  wait(3s)
  for move in moves_with_a_shot(rally) {
    point_at(tab, move)
    expect_a_true_picture(tab, rally, move)
  }
}
