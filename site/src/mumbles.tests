import test_tabs { css, open_tab }
import ./helpers { Silence, play, sail_to }
import ./speaker { Speaker }

with test_tabs, Speaker = Silence {}

test "Mr. Fenn mumbles about what has just happened" {
  tab = open_tab("/")
  expect tab.texts(css(".mumble")) == ["mm… your serve, I think…"]
  play(tab, "!e . . . .")
  expect on_return.has(tab.texts(css(".mumble"))[0])
  play(tab, ". . . . .")
  expect tab.texts(css(".mumble")) == ["…first round. Hardly felt it…"]
  tab.click("Start over")
  play(tab, "!n . .")
  expect on_fault.has(tab.texts(css(".mumble"))[0])
}

test "his dream gives way on the fifth turn, and undo takes back what he said of a wedge" {
  tab = open_tab("/")
  sail_to(tab, 3)
  play(tab, ". . . .")
  expect tab.texts(css(".mumble")) == ["…is that the county final? Already?…"]
  play(tab, ".")
  expect tab.texts(css(".mumble")) == ["…nineteen all… or was it Tuesday…"]
  play(tab, "+e")
  expect tab.texts(css(".mumble")) == ["…tuck me in…"]
  tab.click("Undo")
  play(tab, "")
  expect tab.texts(css(".mumble")) == ["…nineteen all… or was it Tuesday…"]
}
