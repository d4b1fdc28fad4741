// What the page says about the rally.
import ./rules/advice { Advice, Cue }
import ./rules/ball { Flight, turns_to_bat, turns_to_bounce }
import ./rules/course { Course, course_of }
import ./rules/deck { Deck, Kind }
import ./rules/grid { Square }
import ./rules/rally { Move, Rally, Refusal }

pub fn for_move(move: Move) -> Text {
  match move {
    :wait => "Wait"
    :step(way) => "Step {way.words}"
    :wedge(way) => "Wedge {way.words}"
    :swing(way) => "Swing {way.words}"
  }
}

pub table for_refusal(refusal: Refusal) -> Str {
  :rally_over => "This rally is over. Undo wipes back as far as you like."
  :must_swing => "The ball is on your bat, and won't wait. Swing!"
  :no_ball    => "The ball is still in the air."
  :no_wedge   => "You have no wedge in your pocket."
  :diagonal   => "Only the ball goes on the slant."
  :blocked    => "There's no room there."
}

pub fn for_rally(rally: Rally, considered: Move = :wait) -> Text {
  course = course_of(rally, considered) else Course {}
  match rally.ball {
    :flying(_) if course.ends_at_funnel => "The ball is heading for the funnel."
    :flying(_) if course.next_mark() is some(mark) and rally.deck.ground_at(mark) == :sea =>
      "The ball is heading for the sea."
    :flying(flight) => for_flight(flight)
    :lost(fall) => "{for_fall(fall, rally.deck)} Undo, and nobody need know."
    :held if rally.stage() == :complete => "Rally complete in {rally.turn} turns."
    :held if rally.stage() == :on_the_bat => "It's back on your bat. Swing again."
    :held =>
      "Swing when you're ready. The ball will want the table 3 squares out, and Mr. Fenn at 5."
  }
}

pub fn for_par(turns: Int, fewest: Int) -> Text {
  if turns <= fewest { "It can't be done in fewer." } else { "It can be done in {fewest}." }
}

pub fn for_advice(advice: Advice?, rally: Rally, fewest: Int) -> Text {
  match advice {
    none => "One moment…"
    some(:way(way)) => {
      star = if rally.turn + way.size == fewest { " That would earn a star." } else { "" }
      "It can be done in {way.size.with_noun("more turn", "more turns")}.{star}"
    }
    some(:no_way(turn)) if rally.stage() == :serving =>
      "I can't see a serve in the next ten turns. There was a way at turn {turn}."
    some(:no_way(turn)) => "This ball is past saving. There was a way at turn {turn}."
  }
}

pub fn for_cue(cue: Cue) -> Text { "{for_move(cue.move)} from {for_square(cue.from)}." }

fn for_flight(flight: Flight) -> Text {
  if flight.flown < turns_to_bounce {
    return "The ball needs the table under the cross {in_turns(turns_to_bounce - flight.flown)}."
  }

  receiver = if flight.striker == :player { "Mr. Fenn" } else { "you" }
  "The ball needs {receiver} in the ring {in_turns(turns_to_bat - flight.flown)}."
}

fn in_turns(turns: Int) -> Text {
  if turns == 1 { "after the next tilt" } else { "in {turns} turns" }
}

fn for_fall(fall: Flight, deck: Deck) -> Text {
  if deck.ground_at(fall.at) == :sea { return "Plop. The ball is in the sea." }
  if deck.ground_at(fall.at) == :funnel { return "Bong. The ball hit the funnel." }
  if deck.has_at(:trolley, fall.at) { return "Plip. The ball is in the tea." }
  if deck.has_at(:piano, fall.at) { return "Plink. The ball came down inside the piano." }
  if fall.flown == turns_to_bounce { return "There was no table under the bounce." }
  if fall.striker == :player {
    "Mr. Fenn wasn't there to meet it."
  } else {
    "You weren't there to meet it."
  }
}

table for_kind(kind: Kind) -> Str {
  :table   => "The table"
  :sleeper => "Mr. Fenn"
  :trolley => "A trolley"
  :piano   => "The piano"
}

fn for_square(square: Square) -> Text { "row {square.y + 1} column {square.x + 1}" }

// Stands in for the picture, for someone who can't see it.
pub fn for_deck(deck: Deck) -> Text {
  var text = "You are at {for_square(deck.player)}."
  for piece in deck.pieces {
    text += " {for_kind(piece.kind)} is at {for_square(piece.at)}"
    text += if piece.shape == :single { "." } else { " and {for_square(piece.far_end())}." }
  }

  for wedge in deck.wedges { text += " A wedge is at {for_square(wedge)}." }
  for y, row in deck.ground {
    for x, ground in row {
      if ground != :planks { text += " At {for_square(Square { x, y })}: {ground.name}." }
    }
  }

  text
}
