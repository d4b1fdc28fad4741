import ./plan { read_moves }
import ./voyage { crossings }

type Action = play(Move) | undo | redo

test "the open page is always what the kept moves lead to" (actions: List<Action>) {
  start = crossings[10].start()
  var log = Logbook(start)
  var kept = List<Move>(), undone = List<Move>()
  for step in actions {
    match step {
      :play(move) => if log.play(move) {
        kept.push(move)
        if undone.pop() != move { undone.clear() }
      }
      :undo => {
        log.turn_to(log.turn - 1)
        if kept.pop() is some(move) { undone.push(move) }
      }
      :redo => {
        log.turn_to(log.turn + 1)
        if undone.pop() is some(move) { kept.push(move) }
      }
    }

    expect start.after_all(kept) == log.now() and log.turns_along(kept) == kept.size
    expect log.moves == kept + undone.reversed()
  }
}

test "undone turns outlast a move just when it's refused or the same" (second: Move) {
  first = each(Move.wait, Move.step(:n), Move.step(:w), Move.wedge(:n), Move.swing(:n))
  var log = Logbook(crossings[2].start())
  expect log.play(first) and log.play(:wait)
  pages = copy log.pages
  log.turn_to(0)
  is_refused = not log.play(second)
  expect if is_refused or second == first { log.pages == pages } else { log.moves == [second] }
}

test "undo goes all the way back from three thousand turns" {
  var log = Logbook(crossings[0].start())
  for _ in 0..3000 { expect log.play(:wait) }
  for turn in reverse 0..3000 {
    log.turn_to(log.turn - 1)
    expect log.now().turn == turn
  }

  expect log.now() == crossings[0].start()
}

test "a route is left at the first move that differs" {
  var log = Logbook(crossings[0].start())
  for move in read_moves("n . s") { expect log.play(move) }
  expect log.turns_along(read_moves("n w s")) == 1
  expect log.turns_along(read_moves("n .")) == 2
  expect log.turns_along(read_moves("n . s e")) == 3
}

type Deed = wait(is_helped: Bool) | pace(is_helped: Bool) | turn_to(u8)

test "a rally has help just while one of its moves is a helped one" (deeds: List<Deed>) {
  var log = Logbook(crossings[0].start()), helped = List<Bool>()
  for deed in deeds {
    match deed {
      :wait(is_helped) | :pace(is_helped) => {
        step = Move.step(if log.now().deck.player.x == 0 { :e } else { :w })
        move = if deed is :wait(_) { Move.wait } else { step }
        later: List<Bool> = if log.moves.get(log.turn) == move {
          helped[log.turn + 1..]
        } else {
          []
        }

        helped = helped[..log.turn] + [is_helped] + later
        expect log.play(move, is_helped: is_helped)
      }
      :turn_to(turn) => log.turn_to(Int(turn) % log.pages.size)
    }

    for turns in 0..=helped.size {
      expect log.has_help_within(turns) == helped[..turns].has(true)
    }
  }
}
