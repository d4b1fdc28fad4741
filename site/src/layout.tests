// What fits, and what stays in view, in each size of window.
import test_tabs { BoundingBox, BrowserTab, css, open_tab }
import ./helpers { Screen, Silence, open_in, open_in_window, play, sail_to, status }
import ./rules/voyage { crossings }
import ./speaker { Speaker }

with test_tabs, Speaker = Silence {}

fn expect_all_in_view(tab: BrowserTab, screen: Screen) {
  tilts = tab.bounding_boxes(css(".tilts li"))
  deck = tab.bounding_box(css(".ship .rails"))
  line = tab.bounding_boxes(css(".report > *"))
  buttons = tab.bounding_boxes(css(".controls button"))
  for box in tilts + [deck] + line + buttons { expect screen.shows(box) }
  for box in tilts + line + buttons { expect not box.overlaps(deck) }
  expect tab.bounding_box(css(".slate")).y == 0.0

  expect tilts.size == 10 and tilts.all(tilt => tilt.width >= 30.0) and deck.width >= 8.0 * 30.0
  for button in buttons { expect button.width >= 44.0 and button.height >= 44.0 }
}

test "a phone held sideways shows a whole rally, with no scrolling" {
  set_time_limit(120s)
  screen = each(Screen { width: 844, height: 390 }, Screen { width: 667, height: 375 })
  tab = open_in(12, screen: screen)
  expect_all_in_view(tab, screen)
  for move in crossings[11].solution.words() {
    play(tab, move)
    expect_all_in_view(tab, screen)
  }

  expect status(tab).starts_with("Rally complete")
  tab.click("Undo")
  expect_all_in_view(tab, screen)
}

const sideways_phones = [
  Screen { width: 640, height: 360 },
  Screen { width: 667, height: 375 },
  Screen { width: 844, height: 390 },
  Screen { width: 956, height: 440 },
]

test "every crossing fits a sideways phone, where no scrolling can hide a tilt" {
  set_time_limit(120s)
  screen = sideways_phones[each(0..sideways_phones.size)]
  tab = open_in(1, screen: screen)
  for number in 1..=crossings.size {
    sail_to(tab, number)
    if number > 1 { tab.click("Ask the steward for a hint") }
    tab.scroll_by(css(".tilts"), 0.0, 2000.0)
    expect tab.bounding_boxes(css(".tilts li")).all(tilt => screen.shows(tilt))
    expect screen.shows(tab.bounding_box(css(".story")))
    tab.scroll_by(css(".tilts"), 0.0, -2000.0)
    expect_all_in_view(tab, screen)
    expect not tab.overflows_horizontally(css("html"))
  }
}

test "the longest lines under the picture fit a sideways phone" {
  set_time_limit(120s)
  screen = sideways_phones[each(0..sideways_phones.size)]
  tab = open_in(15, screen: screen)
  play(tab, "!w . .")
  tab.click("Wait")
  expect status(tab).starts_with("This rally is over.")
  expect_all_in_view(tab, screen)
  tab.click("Start over")
  play(tab, crossings[14].solution)
  expect tab.is_visible("Look back at the chart")
  expect_all_in_view(tab, screen)
}

fn expect_tilts_legible(tab: BrowserTab, screen: Screen) {
  arrows = tab.bounding_boxes(css(".tilts .arrow"))
  expect arrows.size == 10
  for tilt in tab.bounding_boxes(css(".tilts li")) { expect screen.shows(tilt) }
  for i, arrow in arrows {
    expect screen.shows(arrow) and arrow.width >= 24.0 and arrow.height >= 24.0
    expect i == 0 or arrows[i - 1].x + arrows[i - 1].width <= arrow.x
  }
}

fn expect_tilts_in_view(tab: BrowserTab, screen: Screen) {
  expect_tilts_legible(tab, screen)

  // If anything lay over a tilt, pointing at it would fail, or would have to scroll.
  slate = tab.bounding_box(css(".slate"))
  for place in [1, 5, 10] {
    tab.point_at(css(".tilts li:nth-child({place})"), 12.0, 30.0)
  }

  expect tab.bounding_box(css(".slate")).y == slate.y
}

// These are common sizes, and some at the edges of each layout.
const windows: List<(Int, Int)> = [
  (320, 480), (375, 553), (390, 844), (500, 620), (620, 621), (621, 700), (768, 1024),
  (568, 320), (800, 600), (800, 681), (860, 700), (861, 700), (1000, 680),
  (1001, 400), (1024, 600), (1280, 300), (1280, 800), (1920, 1080),
  (320, 256), (480, 320),
]

test "all ten tilts are in view in any window, however it's scrolled" {
  set_time_limit(120s)
  (width, height) = windows[each(0..windows.size)]
  screen = Screen { width, height }
  tab = open_in(12, screen: screen, has_touch: width < 600, has_reduced_motion: true)
  expect_tilts_in_view(tab, screen)
  for button in ["Wait", "Undo", "Ask the steward for a hint"] {
    tab.click(button)
    expect_tilts_in_view(tab, screen)
  }

  for distance in [2000.0, -150.0, -2000.0] {
    tab.scroll_by(css(".tilts"), 0.0, distance)
    expect_tilts_in_view(tab, screen)
  }
}

// This knows nothing of where one layout gives way to another.
test "the tilts and the deck have room to be read, as a window is dragged wider" {
  set_time_limit(120s)
  height = each(256, 320, 400, 500, 600, 700, 900)
  tab = open_in_window(320, height, 12)
  for width in 320..=1100 by 20 {
    tab.resize(width, height)
    expect_tilts_legible(tab, Screen { width, height })
    deck = tab.bounding_box(css(".rails"))
    expect deck.height >= 6.0 * 18.0 and not tab.overflows_horizontally(css("html"))
  }
}

test "a small window that's scrolled to the buttons shows the whole deck under the tilts" {
  set_time_limit(120s)
  (width, height) = each((800, 600), (375, 553), (320, 480), (560, 500), (620, 621))
  screen = Screen { width, height }
  tab = open_in(12, screen: screen)
  buttons = tab.bounding_box(css(".controls"))
  tab.scroll_by(css(".tilts"), 0.0, (buttons.y + buttons.height - F64(screen.height)).ceil())
  for move in crossings[11].solution.words() {
    // A phone crops the tip of the bow, so the deck's length is taken from its seams.
    (rails, seams) = (tab.bounding_box(css(".rails")), tab.bounding_box(css(".ship > .seams")))
    deck = BoundingBox { ..rails, x: seams.x, width: seams.width }
    tilts = tab.bounding_box(css(".tilts"))
    expect screen.shows(tilts)
    for box in [deck] + tab.bounding_boxes(css(".report > *, .controls button")) {
      expect screen.shows(box) and not box.overlaps(tilts)
    }

    play(tab, move)
  }

  expect status(tab).starts_with("Rally complete")
  expect_tilts_in_view(tab, screen)
}

test "Mr. Fenn's last words fit a small phone" {
  set_time_limit(120s)
  screen = Screen { width: 320, height: 568 }
  tab = open_in(15, screen: screen, has_reduced_motion: true)
  play(tab, crossings[14].solution)
  expect screen.shows(tab.bounding_box(css(".mumble")))
}

test "all that Mr. Fenn says on the voyage fits the smallest picture" {
  set_time_limit(120s)
  index = each(0..crossings.size)
  tab = open_in_window(320, 480, index + 1)
  for move in crossings[index].solution.words() {
    play(tab, move)
    (said, scene) = (tab.bounding_box(css(".mumble")), tab.bounding_box(css(".scene")))
    expect scene.x <= said.x and said.x + said.width <= scene.x + scene.width
    expect not tab.overflows_horizontally(css(".mumble"))
  }
}

test "the slate fits a phone and a tablet" {
  tab = open_tab("/")
  tab.resize(each(340, 900), 800)
  expect not tab.overflows_horizontally(css("html"))
}
