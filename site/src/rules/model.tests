// The rules as the README gives them, written again with none of the game's helpers. This checks
// what the claims take from the code: which way is which, how a plan is read, and which moves are
// allowed.
import ./grid { Square }
import ./plan { read_moves }
import ./rally { Rally }
import ./voyage { crossings }

// A square or a direction, as so many to the right and so many down.
type Pair = (Int, Int)

fn plus(a: Pair, b: Pair) -> Pair { (a.0 + b.0, a.1 + b.1) }

fn direction(word: Str) -> Pair {
  right = if word.has('e') { 1 } else if word.has('w') { -1 } else { 0 }
  (right, if word.has('s') { 1 } else if word.has('n') { -1 } else { 0 })
}

table slope(arrow: u8) -> Pair? {
  '^'  => (0, -1)
  'v'  => (0, 1)
  '<'  => (-1, 0)
  '>'  => (1, 0)
  else => none
}

data Furniture { letter: u8, squares: List<Pair> }

// It counts its squares from the player's swing, so Mr. Fenn has the fifth and the player the
// tenth.
data Shot { at: Pair, way: Pair, count: Int = 0 }

data Model {
  rows: List<Text>,
  arrows: Text,
  pocket: Int,
  returns_left: Int,
  player: Pair = (0, 0),
  furniture: List<Furniture> = [],
  wedges: List<Pair> = [],
  shot: Shot? = none,
  must_swing: Bool = false,
  is_lost: Bool = false,
  turn: Int = 0,
}

fn model_of(index: Int) -> Model {
  crossing = crossings[index]
  rows: List<Text> = crossing.plan.words().list().map(row => "{row}")
  var model = Model {
    rows,
    arrows: crossing.roll,
    pocket: crossing.wedges,
    returns_left: crossing.returns,
  }

  for y, row in rows {
    for x, letter in row.bytes {
      if letter == '@' { model.player = (x, y) }
      if letter is 'T' | 'P' and model.furniture.find_where(it => it.letter == letter) is some(i) {
        model.furniture[i].squares.push((x, y))
      } else if letter is 'T' | 'P' | 'Z' | 'C' {
        model.furniture.push(Furniture { letter, squares: [(x, y)] })
      }
    }
  }

  model
}

// The letter of the furniture or the fitting on a square, or a dot for bare planks.
fn Model.letter_at(self, at: Pair) -> u8 {
  if @furniture.first_where(it => it.squares.has(at)) is some(found) { return found.letter }
  row = @rows.get(at.1) else return '~'
  letter = row.bytes.get(at.0) else return '~'
  if letter is '~' | 'o' | 'F' { letter } else { '.' }
}

fn Model.allows(self, word: Str) -> Bool {
  if @is_lost or @returns_left == 0 { return false }
  if word.has('!') { return @shot is none }
  if @must_swing { return false }
  if word == "." { return true }
  way = direction(word)
  if way.0 * way.1 != 0 or @letter_at(plus(@player, way)) != '.' { return false }
  not word.has('+') or (@pocket > 0 and not @wedges.has(plus(@player, way)))
}

// The pieces go in the opposite order to the game's, which should make no difference.
fn Model.roll(edit self, way: Pair) {
  for _ in 0..8 * @furniture.size {
    for i in reverse 0..@furniture.size {
      moved = @furniture[i].squares.map(at => plus(at, way))
      entered = moved.filter(at => not @furniture[i].squares.has(at))
      if entered.all(at => @letter_at(at) == '.' and at != @player and not @wedges.has(at)) {
        @furniture[i].squares = moved
      }
    }
  }
}

fn Model.fly(edit self) {
  last = @shot else return
  var shot = Shot { ..last, at: plus(last.at, last.way), count: last.count + 1 }
  (under, (dx, dy)) = (@letter_at(shot.at), last.way)
  match shot.count {
    3 | 8 => @is_lost = under != 'T'
    5 if under == 'Z' => shot.way = (-dx, -dy)
    10 if shot.at == @player => {
      @returns_left -= 1
      @must_swing = true
    }
    5 | 10 => @is_lost = true
    _ if under == 'P' => {
      is_lengthwise = [-1, 1].any(side => @letter_at(plus(shot.at, (side, 0))) == 'P')
      shot.way = if dx * dy == 0 {
        (-dx, -dy)
      } else if is_lengthwise {
        (dx, -dy)
      } else {
        (-dx, dy)
      }
    }
    else => @is_lost = under == 'F'
  }

  @shot = if @must_swing { none } else { shot }
}

fn Model.after(self, word: Str) -> Model? {
  if not @allows(word) { return none }
  var next = Model { ..self, must_swing: false, turn: @turn + 1 }
  beside = plus(@player, direction(word))
  if word.has('!') {
    next.shot = Shot { at: @player, way: direction(word) }
  } else if word.has('+') {
    next.wedges.push(beside)
  } else {
    next.player = beside
    next.wedges.retain(at => at != beside)
  }

  next.pocket += @wedges.size - next.wedges.size
  if slope(@arrows[@turn % @arrows.size]) is some(way) { next.roll(way) }
  next.fly()
  next
}

fn pair(square: Square) -> Pair { (square.x, square.y) }

fn expect_alike(rally: Rally, model: Model) {
  expect pair(rally.deck.player) == model.player and rally.turn == model.turn
  expect rally.deck.wedges.map(pair) == model.wedges and rally.spare_wedges == model.pocket
  expect rally.returns_needed - rally.returns == model.returns_left
  expect (rally.stage() == :complete) == (model.returns_left == 0)
  expect (rally.stage() == :lost) == model.is_lost
  expect rally.deck.pieces.map(it => ("TZCP"[Int(it.kind)], pair(it.at), pair(it.far_end())))
    == model.furniture.map(it => (it.letter, it.squares[0], it.squares[it.squares.size - 1]))
  match rally.ball {
    :held => expect model.shot is none
    :flying(ball) | :lost(ball) => {
      count = ball.flown + (if ball.striker == :sleeper { 5 } else { 0 })
      expect model.shot
        == Shot { at: pair(ball.at), way: (ball.heading.dx, ball.heading.dy), count }
    }
  }
}

// Plays the moves in the game and in the model, which have to refuse the same ones.
fn play_both(index: Int, words: [Str]) -> Model {
  var rally = crossings[index].start(), model = model_of(index)
  expect_alike(rally, model)
  for word in words {
    (real, modeled) = (rally.after(read_moves(word)[0]), model.after(word))
    expect (real is none) == (modeled is none)
    rally = real else continue
    model = modeled else continue
    expect_alike(rally, model)
  }

  model
}

const every_move = ". n ne e se s sw w nw +n +ne +e +se +s +sw +w +nw !n !ne !e !se !s !sw !w !nw"

test "each solution completes its rally in the model too" {
  index = each(0..crossings.size)
  expect play_both(index, crossings[index].solution.words().list()).returns_left == 0
}

test "the game agrees with the model when any one move of a solution is changed" {
  set_time_limit(120s)
  index = each(0..crossings.size)
  route = crossings[index].solution.words().list()
  for turn in 0..=route.size {
    for word in every_move.words() {
      _ = play_both(index, route[..turn] + [word] + route[min(turn + 1, route.size)..])
    }
  }
}

// Left to itself, random play would swing within a few moves.
test "the game agrees with the model after a random stroll" (
  crossing: u8,
  stroll: List<u8>,
  rest: List<u8>,
) {
  (calm, all) = (". n e s w +n +e +s +w".words().list(), every_move.words().list())
  words = stroll.map(n => calm[Int(n) % calm.size]) + rest.map(n => all[Int(n) % all.size])
  _ = play_both(Int(crossing) % crossings.size, words)
}
