import ./plan { read_deck, read_moves, read_roll }

fn aimed(plan: Str, swing: Str) -> Course {
  rally = Rally { roll: read_roll("-"), returns_needed: 1, deck: read_deck(plan) }
  course_of(rally, read_moves(swing)[0]) else panic("there's no shot")
}

fn columns(course: Course) -> List<Int> { course.legs.map(leg => leg.onward().at.x) }

test "the piano turns a course on every square but those where the ball comes down" {
  expect columns(aimed("@PP", "!e")) == [1, 0, -1, -2, -3]
  expect columns(aimed("@.PP", "!e")) == [1, 2, 1, 0, -1]
  expect columns(aimed("@..P ...P", "!e")) == [1, 2, 3, 4, 5]
  expect columns(aimed("@...PP", "!e")) == [1, 2, 3, 4, 3]
  expect columns(aimed("@....PP", "!e")) == [1, 2, 3, 4, 5]
}

test "the piano can turn a course into the funnel" {
  course = aimed("F.@PP", "!e")
  expect columns(course) == [3, 2, 1, 0] and course.ends_at_funnel
}

test "the funnel ends a course on any square, and nothing beyond it is asked for" {
  distance = each(1..=5)
  course = aimed("@{".".repeat(distance - 1)}F", "!e")
  expect course.legs.size == distance and course.ends_at_funnel
  expect (course.square(3) is not none) == (distance >= 3)
  expect (course.square(5) is not none) == (distance == 5)
  expect (course.needs(3) == :table) == (distance >= 3)
  expect (course.needs(5) == :sleepers_bat) == (distance == 5)
  expect course.needs(8) == :nothing and course.needs(10) == :nothing
}

expect not aimed("@.....F", "!e").ends_at_funnel
