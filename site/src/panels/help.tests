import test_tabs { BoundingBox, css }
import ../helpers { Silence, open_in_window }
import ../speaker { Speaker }

with test_tabs, Speaker = Silence {}

fn is_within(part: BoundingBox, whole: BoundingBox, margin: F64) -> Bool {
  whole.x + margin <= part.x
    and part.x + part.width <= whole.x + whole.width - margin
    and whole.y + margin <= part.y
    and part.y + part.height <= whole.y + whole.height - margin
}

test "the ring round Mr. Fenn is whole" {
  (width, height) = each((1280, 800), (375, 667))
  tab = open_in_window(width, height, 1)
  tab.click("How to play")
  drawing = tab.bounding_box(css(".diagram .chalk"))

  // A box leaves out the width of the chalk.
  expect is_within(tab.bounding_box(css(".diagram .ring")), drawing, 2.0)
  expect not tab.overflows_horizontally(css("dialog"))
}

test "no chalk drawing in the help or on the chart runs over its edge" {
  (width, height) = each((1280, 800), (375, 667))
  tab = open_in_window(width, height, 1)
  tab.click(each("How to play", "Chart"))
  drawings = tab.bounding_boxes(css("dialog svg"))
  for part in tab.bounding_boxes(css("dialog svg :is(path, circle, ellipse, rect, text)")) {
    expect drawings.any(drawing => is_within(part, drawing, 0.0))
  }
}
