// The pointer to a ball that has left the picture.
import test_tabs { BoundingBox, BrowserTab, css }
import ../helpers { Silence, open_in_window, play, sail_to, status }
import ../rules/grid { Heading }
import ../rules/voyage { crossings }
import ../speaker { Speaker }

with test_tabs, Speaker = Silence {}

fn pointer(tab: BrowserTab) -> BoundingBox? {
  if not tab.is_visible(css(".pointer")) { return none }
  tab.bounding_boxes(css(".pointer")).first_where(box => box.width > 0.0)
}

fn middle(box: BoundingBox) -> (F64, F64) { (box.x + box.width / 2.0, box.y + box.height / 2.0) }

test "a ball that's hit off the top of the picture is pointed to, above the player" {
  tab = open_in_window(1280, 800, 4, "!n .")
  for line in ["The ball is heading for the sea.", "Plop"] {
    box = pointer(tab) else panic("there's no pointer")
    (scene, player) = (tab.bounding_box(css(".scene")), tab.bounding_box(css(".piece.of-player")))
    expect status(tab).starts_with(line) and scene.y <= box.y <= scene.y + 12.0
    expect player.x < middle(box).0 < player.x + player.width
    expect not box.overlaps(tab.bounding_box(css(".tilts")))
    expect not box.overlaps(tab.bounding_box(css(".mumble")))
    if line != "Plop" { play(tab, ".") }
  }

  tab.click("Start over")
  play(tab, "")
  expect pointer(tab) is none
}

test "on a phone, a ball that's hit over the bow is pointed to at the right edge" {
  tab = open_in_window(375, 667, 15, "!e .")
  box = pointer(tab) else panic("there's no pointer")
  expect 345.0 <= box.x + box.width <= 375.0
}

// How far a box is inside another, at the side where it's nearest to leaving.
fn depth(box: BoundingBox, within: BoundingBox) -> F64 {
  across = min(box.x - within.x, within.x + within.width - box.x - box.width)
  down = min(box.y - within.y, within.y + within.height - box.y - box.height)
  min(across, down)
}

// `overhang` is how far the picture shows beyond its own box, on each side.
data View { width: Int, height: Int, overhang: F64 = 10.0 }

fn expect_ball_or_pointer(tab: BrowserTab, window: View, way: Heading) {
  (scene, ball) = (tab.bounding_box(css(".scene")), tab.bounding_box(css(".ball")))

  // A ball that's in the shadow of the tilts can't be counted as seen.
  picture = BoundingBox {
    x: scene.x - window.overhang,
    y: scene.y + 6.0,
    width: scene.width + 2.0 * window.overhang,
    height: scene.height - 6.0,
  }

  screen = BoundingBox { ..scene, x: 0.0, width: F64(window.width) }
  box = pointer(tab) else {
    expect depth(ball, picture) >= 0.0 and depth(ball, screen) >= 0.0
    return
  }

  expect depth(ball, picture) < 3.0
  expect 0.0 <= depth(box, picture) <= 12.0 and depth(box, screen) >= 0.0 and box.width >= 24.0
  expect not box.overlaps(tab.bounding_box(css(".tilts")))
  mumble = tab.bounding_box(css(".mumble"))
  expect not box.overlaps(mumble) and depth(mumble, scene) > -0.5

  // It lies along the ball's track, and points the way that the ball went.
  ground = if tab.count(css(".shadow")) == 0 { ball } else { tab.bounding_box(css(".shadow")) }
  (across, down) = (middle(box).0 - middle(ground).0, middle(box).1 - middle(ground).1)
  expect (across * F64(way.dy) - down * F64(way.dx)).abs() < 1.0
  expect tab.attribute(css(".pointer path"), "transform") == "rotate({Int(way) * 45})"
}

// One or two of each layout. At 700 by 660, the picture is much taller than the ship needs.
const views = [
  View { width: 320, height: 480 },
  View { width: 375, height: 667 },
  View { width: 480, height: 320, overhang: 44.0 },
  View { width: 568, height: 320 },
  View { width: 700, height: 660 },
  View { width: 768, height: 1024 },
  View { width: 1280, height: 800 },
]

// These leave by every side and corner, from decks of five rows and of six.
const serves: List<(Int, List<Heading>)> = [
  (2, [:s, :se]),
  (4, [:n, :ne]),
  (8, [:w, :sw]),
  (11, [:nw]),
  (15, [:e, :ne]),
]

test "in each layout, whichever way the ball goes, it's in the picture or pointed to" {
  set_time_limit(120s)
  window = views[each(0..views.size)]
  tab = open_in_window(window.width, window.height, 1)
  for (crossing, ways) in serves {
    sail_to(tab, crossing)
    for way in ways {
      for move in ["!{way.name}", ".", "."] {
        play(tab, move)
        tab.scroll_by(css(".tilts"), 0.0, -2000.0)
        expect_ball_or_pointer(tab, window, way)
      }

      tab.press("r")
    }
  }
}

// These put the pointer as high as a side can have it, and in the way of some long words.
test "the pointer keeps off the mumble as the ball leaves from near the top rail" {
  set_time_limit(120s)
  window = views[each(0..views.size)]
  tab = open_in_window(window.width, window.height, 1)
  for (crossing, stroll, ways) in [
    (14, "n e", [Heading.e, :se]),
    (3, ". w w w n n", [Heading.n, :nw]),
  ] {
    sail_to(tab, crossing)
    play(tab, stroll)
    for way in ways {
      for move in ["!{way.name}", ".", "."] {
        play(tab, move)
        tab.scroll_by(css(".tilts"), 0.0, -2000.0)
        expect_ball_or_pointer(tab, window, way)
      }

      for _ in 0..3 { tab.press("z") }
    }
  }
}

test "the steward's rally in Drowse Head crosses water, with no pointer and no word of the sea" {
  set_time_limit(120s)
  (width, height) = each((375, 667), (1280, 800))
  tab = open_in_window(width, height, 5)
  for move in crossings[4].solution.words() {
    play(tab, move)
    expect pointer(tab) is none and not status(tab).contains("sea")
  }

  expect status(tab).starts_with("Rally complete")
}
