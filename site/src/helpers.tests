// What the page tests share: opening a tab, playing in it, and reading it back.
import json { Json }
import test_tabs { BoundingBox, BrowserTab, css, open_blank_tab, wait }
import ./rules/grid { Square }
import ./rules/plan { read_moves }
import ./rules/rally { Move }
import ./speaker { Speaker, Tone }
import ./words

pub data Silence {}

pub Silence is Speaker {
  fn play(self, _tone: Tone) {}
}

pub data Screen { width: Int, height: Int }

pub fn Screen.shows(self, box: BoundingBox) -> Bool {
  0.0 <= box.x <= F64(@width) - box.width and 0.0 <= box.y <= F64(@height) - box.height
}

// A new tab on a crossing, with some moves played. Few frames make a test quick, and any of the
// other settings moves it to Chromium.
pub fn open_in(
  crossing: Int,
  moves: Str = "",
  frame_rate: Int = 4,
  screen: Screen? = none,
  has_touch: Bool = false,
  has_reduced_motion: Bool = false,
) -> BrowserTab {
  tab = open_blank_tab()
  if has_touch { tab.add_touch_screen() }
  tab.visit("/")
  tab.set_frame_rate(frame_rate)
  if has_reduced_motion { tab.set_reduced_motion(true) }
  if screen is some(size) { tab.resize(size.width, size.height) }
  sail_to(tab, crossing)
  play(tab, moves)
  tab
}

// The same in a window of a given size, where nothing is animated, so that it can be measured.
pub fn open_in_window(
  width: Int,
  height: Int,
  crossing: Int,
  moves: Str = "",
  has_touch: Bool = false,
) -> BrowserTab {
  screen = Screen { width, height }
  open_in(crossing, moves: moves, screen: screen, has_touch: has_touch, has_reduced_motion: true)
}

pub table tool_for(move: Move) -> Str {
  :swing(_) => "Swing"
  :wedge(_) => "Wedge"
  else      => "Step"
}

// Each turn begins with Step chosen, so that takes no click.
pub fn choose_tool_for(tab: BrowserTab, move: Move) {
  if tool_for(move) != "Step" { tab.click(tool_for(move)) }
}

pub fn make(tab: BrowserTab, move: Move) {
  choose_tool_for(tab, move)
  tab.click(words.for_move(move))
}

// Plays moves with the buttons, and lets the picture catch up.
pub fn play(tab: BrowserTab, moves: Str) {
  for move in read_moves(moves) { make(tab, move) }
  wait(3s)
}

pub fn press_all(tab: BrowserTab, keys: Str) {
  for key in keys.words() { tab.press(key) }
  wait(3s)
}

pub fn tap_all(tab: BrowserTab, targets: [Text]) {
  for target in targets {
    tab.tap(target)
    wait(1s)
  }
}

pub fn click_all(tab: BrowserTab, buttons: [Text]) {
  for button in buttons { tab.click(button) }
}

// It's none if there's no such element.
pub fn attribute_of(tab: BrowserTab, selector: Str, name: Str) -> Text? {
  if tab.count(css(selector)) == 0 { none } else { tab.attribute(css(selector), name) }
}

// The direction whose button is lit.
pub fn lit(tab: BrowserTab) -> Text? { attribute_of(tab, ".pad .bright", "aria-label") }

// The coming tilt that the ghosts look ahead to, as it's numbered.
pub fn looked_at(tab: BrowserTab) -> Text { tab.texts(css(".looked-at .when")).join(" and ") }

pub fn status(tab: BrowserTab) -> Text { tab.texts(css(".report [role=status]")).join("") }

// What the steward says while he watches, without the quotation marks.
pub fn said(tab: BrowserTab) -> Text {
  tab.texts(css(".steward .answer, .steward .shown")).join(" ").replace("“", "").replace("”", "")
}

// Presses a button, and gives the steward time to think.
pub fn ask(tab: BrowserTab, button: Str = "How am I doing?") -> Text {
  tab.click(button)
  wait(1s)
  said(tab)
}

// The returns, the spare wedges and the turns.
pub fn score(tab: BrowserTab) -> List<Text> { tab.texts(css(".crossing dd")) }

pub fn turn(tab: BrowserTab) -> Int { score(tab)[2].to_int() else panic("Turns shows no number") }

// This sum is the tests' own, so that a slip in the picture's can't pass.
fn middle_of(x: Int, y: Int) -> Text { "translate({x * 100 + 50} {y * 100 + 50})" }

// Whether something is drawn in the middle of a square.
pub fn is_at(tab: BrowserTab, selector: Str, x: Int, y: Int) -> Bool {
  tab.attribute(css(selector), "transform") == middle_of(x, y)
}

// The same for just one of several things, such as the wedges.
pub fn has_one_at(tab: BrowserTab, selector: Str, square: Square) -> Bool {
  tab.count(css("{selector}[transform='{middle_of(square.x, square.y)}']")) == 1
}

// Crossings are numbered from 1, as they are on the chart.
pub fn sail_to(tab: BrowserTab, number: Int) {
  tab.click("Chart")
  tab.click(css("dialog li:nth-child({number}) button"))
}

// The picture, in words.
pub fn deck_shown(tab: BrowserTab) -> Text {
  tab.attribute(css(".scene [role=img]"), "aria-label") else panic("there's no picture")
}

// Presses a button until it's disabled, and says how many presses that took.
pub fn exhaust(tab: BrowserTab, button: Str) -> Int {
  var presses = 0
  while tab.is_enabled(button) {
    tab.click(button)
    presses += 1
  }

  wait(3s)
  presses
}

// What the chart shows under the first crossing.
pub fn first_score(tab: BrowserTab) -> Text {
  tab.click("Chart")
  shown = tab.texts(css(".best"))[0]
  tab.click("Close")
  shown
}

// What the tests read and write of a saved rally.
pub data Save { moves: List<Move>, turn: Int }
pub Save is Json
