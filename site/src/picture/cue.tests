// What the steward marks on the deck and the buttons.
import test_tabs { BrowserTab, css, wait }
import ../helpers {
  Silence, ask, attribute_of, choose_tool_for, click_all, is_at, lit, make, open_in, open_in_window,
  play, said, sail_to, turn,
}
import ../rules/plan { read_moves }
import ../speaker { Speaker }

with test_tabs, Speaker = Silence {}

fn watch_in(crossing: Int, moves: Str) -> BrowserTab {
  tab = open_in(crossing, moves)
  _ = ask(tab)
  tab
}

fn marked(tab: BrowserTab) -> Text? { attribute_of(tab, ".cue", "data-cue") }
fn outlined(tab: BrowserTab) -> Text? { attribute_of(tab, ".suggested", "aria-label") }

test "he marks nothing until he's asked where, and then only while a swing is left" {
  (tab, answer) = (watch_in(2, "n ."), "It can be done in 14 more turns. That would earn a star.")
  expect marked(tab) is none and outlined(tab) is none
  expect ask(tab, "Show me where") == "{answer} Swing right from row 3 column 2."
  expect marked(tab) == "Swing right" and is_at(tab, ".cue", 1, 2)
  play(tab, ". n w w")
  tab.click("Swing")
  expect is_at(tab, ".cue", 1, 2) and outlined(tab) is none and not tab.is_visible("Do that")
  play(tab, "!e")
  expect said(tab) == "It can be done in 9 more turns. That would earn a star."
  expect marked(tab) is none
}

test "with the serve made, he shows where the second swing will be" {
  tab = watch_in(15, "w w n n !w . .")
  expect ask(tab, "Show me where").ends_with("star. Swing left from row 1 column 6.")
  expect marked(tab) == "Swing left" and is_at(tab, ".cue", 5, 0)
}

test "one kind of showing is on at a time, and either can be turned off" {
  tab = watch_in(2, "n .")
  for (button, mark) in [
    ("Show me where", some("Swing right")),
    ("Show me, move by move", some("Wait")),
    ("Show me, move by move", none),
    ("Show me, move by move", some("Wait")),
    ("Show me where", some("Swing right")),
    ("Show me where", none),
  ] {
    tab.click(button)
    expect marked(tab) == mark and said(tab).starts_with("It can be done in 14")
    expect tab.texts(css(".steward [aria-pressed=true]")).join("")
      == if mark is none { "" } else { button }
  }
}

test "he has no marks while he thinks, with no way, on a complete rally or at another crossing" {
  tab = watch_in(15, "")
  tab.click(each("Show me where", "Show me, move by move"))
  expect marked(tab) is not none
  tab.click("Wait")
  expect said(tab) == "One moment…" and marked(tab) is none and outlined(tab) is none
  play(tab, "n")
  expect tab.is_visible("Wipe back") and marked(tab) is none and outlined(tab) is none
  tab.click("Start over")
  play(tab, "w w n n !w s +w n . . . . . . !w . . . . . . . . .")
  expect marked(tab) is none and outlined(tab) is none
  tab.click("Start over")
  tab.click("Wait")
  sail_to(tab, 2)
  always(() => marked(tab) is none and said(tab) == "", () => wait(1s))
}

test "move by move, he marks each move, and outlines its button only with the right tool" {
  tab = watch_in(3, "")
  tab.click("Show me, move by move")
  for move in read_moves(". . n w w +n e e !w") {
    name = words.for_move(move)
    expect marked(tab) == name and tab.texts(css(".tools [aria-pressed=true]")) == ["Step"]
    for tool in ["Swing", "Wedge", "Step"] {
      tab.click(tool)
      chosen = tab.texts(css(".tools [aria-pressed=true]"))[0]
      is_right = move == :wait or name.starts_with(chosen)
      expect outlined(tab) == if is_right { some(name) } else { none }
    }

    make(tab, move)
  }
}

test "each mark lies the way that its move goes, and a click goes through it to the deck" {
  set_time_limit(120s)
  tab = open_in_window(1280, 800, 3)
  click_all(tab, ["How am I doing?", "Show me, move by move"])
  for done, move in read_moves(". . n w w +n e e !w") {
    choose_tool_for(tab, move)
    target = css("[data-move='{words.for_move(move)}'] rect:first-of-type")
    square = tab.bounding_box(target)
    mark = tab.bounding_box(css(".cue .drawn path:last-child"))
    (x, y) = (mark.x + mark.width / 2.0 - square.x, mark.y + mark.height / 2.0 - square.y)
    expect 0.0 < x < square.width and 0.0 < y < square.height
    tab.point_at(target, x, y)
    tab.pointer_down()
    tab.pointer_up()
    wait(1s)
    expect turn(tab) == done + 1 and said(tab).ends_with("suggest it.")
  }

  expect said(tab).starts_with("It can be done in 9 more turns. That would earn a star.")
}

test "on a phone his mark and his outline are in view, and a tap still aims before it hits" {
  set_time_limit(120s)
  (width, height) = each((375, 667), (844, 390))
  tab = open_in_window(width, height, 2, "n . . n w w", has_touch: true)
  for (button, aim, reached) in [
    ("Swing", "Swing right", 6),
    ("Swing up", "Swing up", 6),
    ("How am I doing?", "Swing up", 6),
    ("Show me, move by move", "Swing up", 6),
    ("Swing right", "Swing right", 6),
    ("Swing right", "", 7),
  ] {
    is_shown = marked(tab) is not none
    tab.tap(button)
    wait(1s)
    expect (lit(tab) else "") == aim and turn(tab) == reached
    tilts = tab.bounding_box(css(".tilts"))
    expect tilts.y >= 0.0 and tilts.y + tilts.height <= F64(height)
    if is_shown or button == "Show me, move by move" {
      expect marked(tab) == (if reached == 6 { "Swing right" } else { "Wait" })
      expect outlined(tab) == marked(tab)
      for box in tab.bounding_boxes(css(".cue, .suggested")) {
        expect box.y >= 0.0 and box.y + box.height <= F64(height) and not box.overlaps(tilts)
      }
    }
  }
}
