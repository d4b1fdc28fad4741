// Poses the page for the scripts in test/ that read screenshots, which a page test can't do. It has
// no tests, and no test uses it.
import test_tabs { BrowserTab, css }
import ./helpers { ask, is_at, open_in_window, play }
import ./rules/voyage { crossings }

// Saves a screenshot, and says where each match is in it, as in "<name x y width height>".
pub fn photograph(tab: BrowserTab, name: Str, selector: Str) -> Text {
  tab.screenshot(name)
  boxes = tab.bounding_boxes(css(selector))
  boxes.map(box => "<{name} {box.x} {box.y} {box.width} {box.height}>").join("")
}

// Photographs the ball after each move of a crossing's solution.
pub fn follow_the_ball(width: Int, height: Int, crossing: Int) -> Text {
  tab = open_in_window(width, height, crossing)
  var photographs = ""
  for turn, move in crossings[crossing - 1].solution.words().list() {
    play(tab, move)
    photographs += photograph(tab, "ball-{width}-{crossing}-{turn + 1}", ".ball")
  }

  photographs
}

// Stet draws this notice itself, outside the slate.
pub fn open_with_a_failed_save() -> BrowserTab {
  tab = open_in_window(1280, 800, 1)
  tab.set_storage_full(true)
  tab.click("Mute")
  tab
}

pub fn open_sheet(button: Str) -> BrowserTab {
  tab = open_in_window(1280, 800, 1)
  tab.click(button)
  tab
}

// The winning serve in Nocturne Bank, and then the same places with another swing aimed.
pub fn aim_and_look_away(width: Int, height: Int) -> Text {
  tab = open_in_window(width, height, 13, "n e n n w +w")
  tab.click("Swing")
  tab.hover("Swing up and left")
  expect is_at(tab, ".cross", 2, 2) and is_at(tab, ".ring", 0, 4)
  boxes = photograph(tab, "aimed", ".cross, .ring, .dots.ahead")
  tab.hover("Swing right")
  tab.screenshot("not-aimed")
  boxes + boxes.replace("<aimed ", "<not-aimed ")
}

// Mr. Fenn's ghost and the table's in Bolster Bay, and then their likenesses two tilts ahead.
pub fn foresee_and_look_further() -> Text {
  tab = open_in_window(1280, 800, 3, ". .")
  var photographs = ""
  for (tilt, part) in [(1, "rect"), (2, ".likeness")] {
    tab.hover(css(".tilts li:nth-child({tilt})"))
    expect is_at(tab, ".foreseen.of-sleeper", 0, 2) and is_at(tab, ".foreseen.of-table", 2, 4)
    photographs += photograph(tab, "ghosts-{tilt}", ".foreseen {part}")
  }

  photographs
}

// The steward's mark for a swing, and then the same place once it's been turned off.
pub fn show_and_stop(width: Int, height: Int, moves: Str, button: Str, selector: Str) -> Text {
  tab = open_in_window(width, height, 2, moves)
  tab.click("Swing")
  for press in ["How am I doing?", button] { _ = ask(tab, press) }
  tab.scroll_by(css(".tilts"), 0.0, -2000.0)
  tab.scroll_by(css(".tilts"), 0.0, if width < height { 200.0 } else { 0.0 })
  boxes = photograph(tab, "shown-{width}", selector)
  _ = ask(tab, button)
  tab.scroll_by(css(".tilts"), 0.0, -2000.0)
  tab.scroll_by(css(".tilts"), 0.0, if width < height { 200.0 } else { 0.0 })
  tab.screenshot("not-shown-{width}")
  boxes + boxes.replace("<shown-", "<not-shown-")
}
