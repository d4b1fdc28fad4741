// One turn of the game: the player moves, the ship tilts, and then the ball flies on.
import json { Json }
import ./ball { Ball, Flight }
import ./deck { Deck }
import ./grid { Heading, Square, Tilt }
import ./ways { completes }

pub type Move = wait | step(Heading) | wedge(Heading) | swing(Heading)
pub Move is Json

pub type Refusal = rally_over | must_swing | no_ball | no_wedge | diagonal | blocked

pub type Stage = serving | in_play | on_the_bat | lost | complete

pub type Roll = List<Tilt> where it.size > 0

pub data Rally {
  roll: Roll,
  returns_needed: Int,
  deck: Deck,
  spare_wedges: Int = 0,
  ball: Ball = :held,
  returns: Int = 0,
  turn: Int = 0,
}

// With `later` at 0, this is the tilt that follows the next move.
pub fn Rally.tilt(self, later: Int = 0) -> Tilt { @roll[(@turn + later).floor_mod(@roll.size)] }

pub fn Rally.coming_tilts(self, count: Size) -> List<Tilt> {
  claim result.size == count
  claim every later in @roll.size..count { result[later] == result[later - @roll.size] }

  List.filled_by(count, later => @tilt(later: later))
}

pub fn Rally.stage(self) -> Stage {
  claim (result == :complete) == (@ball is :held and @returns >= @returns_needed)
  claim (result == :lost) == (@ball is :lost(_))

  match @ball {
    :flying(_) => :in_play
    :lost(_) => :lost
    :held if @returns >= @returns_needed => :complete
    :held if @returns == 0 => :serving
    :held => :on_the_bat
  }
}

pub fn Rally.is_over(self) -> Bool { @stage() is :lost | :complete }

// Why a move can't be made, or none if it can.
pub fn Rally.refusal(self, move: Move) -> Refusal? {
  if @is_over() { return :rally_over }
  match move {
    :swing(_) => if @ball is :held { none } else { :no_ball }
    _ if @stage() == :on_the_bat => :must_swing
    :wait => none
    :wedge(_) if @spare_wedges <= 0 => :no_wedge
    :step(way) | :wedge(way) if way.is_diagonal() => :diagonal
    :wedge(way) if @deck.wedges.has(@beside(way)) => :blocked
    :step(way) | :wedge(way) => if @deck.is_open(@beside(way)) { none } else { :blocked }
  }
}

fn Rally.beside(self, way: Heading) -> Square { @deck.player.toward(way) }

// How the ball will set off on this turn, if it's in the air or the move puts it there.
pub fn Rally.flight_with(self, move: Move) -> Flight? {
  if @ball is :flying(flight) { return flight }
  :swing(heading) = move else return none
  Flight { at: @deck.player, heading, striker: :player }
}

// The rally a turn later, or none if the move is refused.
pub fn Rally.after(self, move: Move) -> Rally? {
  if @refusal(move) is not none { return none }

  var next = copy self
  next.change_deck(move)
  if @tilt().downhill is some(downhill) { next.deck = next.deck.tilted(downhill) }
  if @flight_with(move) is some(flight) {
    next.ball = flight.fly(next.deck)
    if next.ball is :held { next.returns += 1 }
  }

  next.turn += 1
  next
}

// Where things will stand after a move and some tilts, if the player keeps still from then on.
pub fn Rally.foresee(self, move: Move, tilts: Size) -> Deck {
  claim result == deck_after_tilts(self, move, tilts)

  var deck = @deck_with(move)
  for tilt in @coming_tilts(tilts) {
    if tilt.downhill is some(downhill) { deck = deck.tilted(downhill) }
  }

  deck
}

// The same a tilt at a time, for proofs that go from one turn to the next.
pub spec fn deck_after_tilts(rally: Rally, move: Move, tilts: Size) -> Deck {
  if tilts == 0 { return rally.deck_with(move) }
  before = deck_after_tilts(rally, move, tilts - 1)
  if rally.tilt(later: tilts - 1).downhill is some(downhill) {
    before.tilted(downhill)
  } else {
    before
  }
}

fn Rally.deck_with(self, move: Move) -> Deck {
  var rally = copy self
  if @refusal(move) is none { rally.change_deck(move) }
  rally.deck
}

fn Rally.change_deck(edit self, move: Move) {
  match move {
    :wait | :swing(_) => {}
    :step(way) => @step_to(@beside(way))
    :wedge(way) => {
      @deck.wedges.push(@beside(way))
      @spare_wedges -= 1
    }
  }
}

// Stepping onto a wedge picks it up.
fn Rally.step_to(edit self, square: Square) {
  @deck.player = square
  @spare_wedges += @deck.wedges.count(wedge => wedge == square)
  @deck.wedges.retain(wedge => wedge != square)
}

// The rally after all of these moves, or none if any is refused.
pub fn Rally.after_all(self, moves: [Move]) -> Rally? {
  claim completes(self, moves) == (result is some(end) and end.stage() == :complete)

  var rally = self
  for done, move in moves {
    invariant completes(self, moves) == completes(rally, moves[done..])

    rally = try rally.after(move)
  }

  rally
}
