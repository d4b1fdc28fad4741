import test_tabs { css, open_tab }

with test_tabs

test "the first crossing is drawn as its plan has it" {
  tab = open_tab("/")
  expect tab.attribute(css(".piece.of-player"), "transform") == "translate(150 250)"
  expect tab.attribute(css(".piece.of-sleeper"), "transform") == "translate(650 250)"
  expect tab.attribute(css(".piece.of-table"), "transform") == "translate(350 450)"
  expect tab.attribute(css(".funnel"), "transform") == "translate(450 150)"
  expect tab.attribute(css(".bollard"), "transform") == "translate(650 350)"
}
