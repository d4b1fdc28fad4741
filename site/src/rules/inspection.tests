import ./plan { read_deck, read_roll }

fn rally_on(plan: Str) -> Rally {
  Rally { roll: read_roll("-"), returns_needed: 1, deck: read_deck(plan) }
}

// These are the rallies that the build has played to their ends.
expect starts.map(start => start.rally) == crossings.map(crossing => crossing.start())

test "a plan with a table in two parts is refused, whatever the table then lies on" {
  expect inspect(rally_on("@TTZ")) is not none
  for plan in ["T@TZ", "@TZT", "@ToTZ", "@T~TZ", "@.T T.Z"] {
    expect inspect(rally_on(plan)) is none
  }
}

test "a crossing can't begin in debt for a wedge, or with nothing to do" {
  expect inspect(Rally { ..rally_on("@TTZ"), spare_wedges: -1 }) is none
  expect inspect(Rally { ..rally_on("@TTZ"), returns_needed: 0 }) is none
}
