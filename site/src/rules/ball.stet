// The ball's flight. It hears nothing of the tilt, and only meets what the deck has put in its way.
import ./deck { Deck, Piece }
import ./grid { Heading, Square }

// A shot covers a square each turn. It bounces on its third, and comes down to a bat on its fifth.
pub const turns_to_bounce = 3
pub const turns_to_bat = 5

pub type Striker = player | sleeper

pub data Flight { at: Square, heading: Heading, striker: Striker, flown: Int = 0 }

// The ball is held before the serve, and whenever it has come back to the player's bat.
pub type Ball = held | flying(Flight) | lost(Flight)

// What the ball touches on reaching a square. A fault ends the rally.
pub type Touch = nothing | table | piano(Piece) | sleepers_bat | players_bat | fault

pub fn Flight.onward(self) -> Flight {
  Flight { ..self, at: @at.toward(@heading), flown: @flown + 1 }
}

// What the ball has to touch after so many more turns, if it's to come back to the player.
pub fn Flight.needs(self, turns: Int) -> Touch {
  since_swing = @flown + turns + (if @striker == :sleeper { turns_to_bat } else { 0 })
  if since_swing == turns_to_bat { return :sleepers_bat }
  if since_swing == 2 * turns_to_bat { return :players_bat }
  if since_swing == turns_to_bounce or since_swing == turns_to_bat + turns_to_bounce {
    return :table
  }

  :nothing
}

pub fn Flight.touch(self, deck: Deck) -> Touch {
  if @flown == turns_to_bounce {
    return if deck.has_at(:table, @at) { :table } else { :fault }
  }

  if @flown == turns_to_bat {
    return match @striker {
      :player if deck.has_at(:sleeper, @at) => :sleepers_bat
      :sleeper if deck.player == @at => :players_bat
      else => :fault
    }
  }

  // On its other squares the ball is above everything but the funnel and the piano.
  if deck.ground_at(@at) == :funnel { return :fault }
  if deck.piece_at(@at) is some(piece) and piece.kind == :piano { return :piano(piece) }
  :nothing
}

// A slanting shot glances off the piano's long side, and a straight one comes straight back.
table glance(heading: Heading, is_lengthwise: Bool) -> Heading {
  :ne | true  => :se
  :se | true  => :ne
  :sw | true  => :nw
  :nw | true  => :sw
  :ne | false => :nw
  :se | false => :sw
  :sw | false => :se
  :nw | false => :ne
  _   | _     => heading.reversed()
}

pub fn Flight.turned_by(self, piano: Piece) -> Flight {
  Flight { ..self, heading: glance(@heading, piano.shape == :lengthwise) }
}

// A square further on, and turned if it meets the piano there.
pub fn Flight.onward_over(self, deck: Deck) -> Flight {
  next = @onward()
  :piano(piano) = next.touch(deck) else return next
  next.turned_by(piano)
}

// Flies for one turn, over a deck that has already rolled.
pub fn Flight.fly(self, deck: Deck) -> Ball {
  next = @onward_over(deck)
  match next.touch(deck) {
    :nothing | :table | :piano(_) => :flying(next)
    :sleepers_bat =>
      :flying(Flight { at: next.at, heading: @heading.reversed(), striker: :sleeper })
    :players_bat => :held
    :fault => :lost(next)
  }
}
