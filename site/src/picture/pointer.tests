import test_tabs { BoundingBox, BrowserTab, css }
import ../helpers { Silence, play, status }
import ../poses { open_at }
import ../speaker { Speaker }

with test_tabs, Speaker = Silence {}

fn pointer(tab: BrowserTab) -> BoundingBox? {
  if not tab.is_visible(css(".pointer")) { return none }
  tab.bounding_boxes(css(".pointer")).first_where(box => box.width > 0.0)
}

fn middle(box: BoundingBox) -> (F64, F64) { (box.x + box.width / 2.0, box.y + box.height / 2.0) }

test "a ball that's hit off the top of the picture is pointed to, above the player" {
  tab = open_at(1280, 800, 4, "!n .")
  for line in ["The ball is heading for the sea.", "Plop"] {
    box = pointer(tab) else panic("there's no pointer")
    (scene, player) = (tab.bounding_box(css(".scene")), tab.bounding_box(css(".piece.of-player")))
    expect status(tab).starts_with(line) and scene.y <= box.y <= scene.y + 12.0
    expect player.x < middle(box).0 < player.x + player.width
    expect not box.overlaps(tab.bounding_box(css(".tilts")))
    if line != "Plop" { play(tab, ".") }
  }

  tab.click("Start over")
  play(tab, "")
  expect pointer(tab) is none
}

test "on a phone, a ball that's hit over the bow is pointed to at the right edge" {
  tab = open_at(375, 667, 15, "!e .")
  box = pointer(tab) else panic("there's no pointer")
  expect 345.0 <= box.x + box.width <= 375.0
}
