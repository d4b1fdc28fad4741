import test_tabs { css, open_tab }
import ./helpers { Silence, play }
import ./speaker { Speaker }

with test_tabs, Speaker = Silence {}

test "Mr. Fenn mumbles about what has just happened" {
  tab = open_tab("/")
  expect tab.texts(css(".mumble")) == ["mm… your serve, I think…"]
  play(tab, "!e . . . .")
  expect on_return.has(tab.texts(css(".mumble"))[0])
  play(tab, ". . . . .")
  expect tab.texts(css(".mumble")) == ["…first round. Hardly felt it…"]
  tab.click("Start over")
  play(tab, "!n . .")
  expect on_fault.has(tab.texts(css(".mumble"))[0])
}
