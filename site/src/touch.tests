// Playing by a finger, which aims a swing with one tap and hits with the next.
import test_tabs { BrowserTab, css, open_tab, wait }
import ./helpers {
  Silence, is_at, lit, open_in, open_in_window, play, score, status, tap_all, turn,
}
import ./rules/grid { Heading }
import ./speaker { Speaker }

with test_tabs, Speaker = Silence {}

test "in Nocturne Bank a tap aims a swing and another hits it, where one click would" {
  tab = open_in(13)
  tap_all(tab, ["Step up", "Step right", "Step up", "Step up", "Step left", "Wedge", "Wedge left"])
  tap_all(tab, ["Swing", "Swing up and left"])
  expect turn(tab) == 6 and is_at(tab, ".cross", 2, 2) and is_at(tab, ".ring", 0, 4)
  tap_all(tab, ["Swing left"])
  expect turn(tab) == 6 and is_at(tab, ".cross", 2, 1)
  tap_all(tab, ["Swing up and left", "Swing up and left"])
  expect turn(tab) == 7 and is_at(tab, ".shadow", 4, 0)
  tap_all(tab, ["Wait"])
  expect turn(tab) == 8
  tap_all(tab, ["Undo", "Undo"])
  play(tab, "!nw")
  expect turn(tab) == 7
}

fn open_on_a_phone(crossing: Int, moves: Str) -> BrowserTab {
  open_in_window(375, 667, crossing, moves, has_touch: true)
}

// A real finger seldom keeps still, and its moves reach the page just before its click.
fn touch(tab: BrowserTab, target: Str, slip: F64) {
  tab.finger_down(target, 14.0, 14.0)
  if slip > 0.0 { tab.finger_move(target, 14.0 + slip, 14.0) }
  tab.finger_up()
  wait(1s)
}

test "a finger hits a shot exactly when it was already aimed, wherever and however it lands" {
  set_time_limit(120s)
  (crossing, moves, before) = each((1, "e", 1), (15, "w w n n !w s +w n . . . . . .", 14))
  (is_on_deck, slip) = (each(false, true), each(0.0, 4.0))
  tab = open_on_a_phone(crossing, moves)
  tap_all(tab, ["Swing"])
  first = if crossing == 1 { Heading.e } else { Heading.w }
  for eighths in 0..8 {
    swing = "Swing {first.turned(eighths).words}"
    target = if is_on_deck { css("[data-move='{swing}'] rect:first-of-type") } else { swing }

    // The bat is raised with its arc already showing, the first way round.
    expect lit(tab) is some(aimed) and (aimed == swing) == (eighths == 0)
    if eighths > 0 {
      touch(tab, target, slip)
      expect turn(tab) == before and lit(tab) == swing
    }

    touch(tab, target, slip)
    expect turn(tab) == before + 1
    tap_all(tab, ["Undo", "Swing"])
  }
}

test "on the deck, a step, a wedge and a wait each take one tap" {
  tab = open_on_a_phone(3, "")
  tap_all(tab, [css("[data-move='Step up'] rect"), css("[data-move='Wait'] rect"), "Wedge"])
  tap_all(tab, [css("[data-move='Wedge left'] rect")])
  expect score(tab) == ["0 of 1", "0", "3"]
}

test "after a finger, the mouse, the keys and the steward still hit at once" {
  tab = open_on_a_phone(1, "")
  tap_all(tab, ["Show me, move by move", "Swing", "Swing down"])
  match each("the mouse", "Enter", "Space", "the steward") {
    "the mouse" => tab.click("Swing up")
    "Enter" => tab.press_in("Swing up", "enter")
    "Space" => tab.press("space")
    else => tab.tap("Do that")
  }

  expect turn(tab) == 1
}

test "the line and the help say how a finger aims, and the buttons stay put between its taps" {
  advice = "Tap a direction to aim. Tap the one that's aimed to hit."
  tab = open_on_a_phone(15, "w w n n")
  tab.resize(320, 568)
  tap_all(tab, ["Swing"])
  expect status(tab) == advice
  tab.press("left")
  expect status(tab).starts_with("Choose which way to hit.")
  play(tab, "!w s +w n . . . . . .")
  tap_all(tab, ["Wait"])
  expect status(tab).ends_with("Swing!")
  buttons = tab.bounding_box(css(".pad"))
  tap_all(tab, ["Swing down"])
  expect status(tab) == "It's back on your bat. {advice}"
  expect tab.bounding_box(css(".pad")) == buttons
  tap_all(tab, ["How to play"])
  expect tab.has_text(css("dialog"), "Tap the direction that's already aimed to hit.")
}

test "after a tap the mouse can aim, while the line still speaks to the finger" {
  tab = open_tab("/")
  tap_all(tab, ["Swing"])
  tab.hover("Swing down")
  expect lit(tab) == "Swing down"
  expect status(tab) == "Tap a direction to aim. Tap the one that's aimed to hit."
  tap_all(tab, ["Swing down"])
  expect turn(tab) == 1 and is_at(tab, ".shadow", 1, 3)
}

test "a finger that slides on a move shows it until it's lifted" {
  tab = open_on_a_phone(1, "")
  tap_all(tab, ["Step right"])
  target = each("Step right", css("[data-move='Step right'] rect"))
  tab.finger_down(target, 14.0, 14.0)
  expect is_at(tab, ".foreseen.of-table", 3, 2)
  tab.finger_move(target, 18.0, 14.0)
  expect is_at(tab, ".foreseen.of-table", 3, 3)
  tab.cancel_touch()
  expect is_at(tab, ".foreseen.of-table", 3, 2)
}

test "with the ball on the bat, a finger that slides on Wait hides the arc, and a mouse doesn't" {
  tab = open_on_a_phone(15, "w w n n !w s +w n . . . . . .")
  tab.hover("Wait")
  expect tab.count(css(".dots.ahead")) == 1
  tab.finger_down("Wait", 14.0, 14.0)
  tab.finger_move("Wait", 18.0, 14.0)
  expect tab.count(css(".dots.ahead")) == 0
  tab.finger_up()
  expect tab.count(css(".dots.ahead")) == 1
}
