import ./plan { read_moves }
import ./voyage { crossings }

type Action = play(Move) | undo | redo

test "the open page is always what the kept moves lead to" (actions: List<Action>) {
  start = crossings[10].start()
  var log = Logbook(start)
  var kept = List<Move>(), undone = List<Move>()
  for step in actions {
    match step {
      :play(move) => if log.play(move) {
        kept.push(move)
        undone.clear()
      }
      :undo => {
        log.turn_to(log.turn - 1)
        if kept.pop() is some(move) { undone.push(move) }
      }
      :redo => {
        log.turn_to(log.turn + 1)
        if undone.pop() is some(move) { kept.push(move) }
      }
    }

    expect start.after_all(kept) == log.now() and log.turns_along(kept) == kept.size
  }
}

test "undo goes all the way back from three thousand turns" {
  var log = Logbook(crossings[0].start())
  for _ in 0..3000 { expect log.play(:wait) }
  for turn in reverse 0..3000 {
    log.turn_to(log.turn - 1)
    expect log.now().turn == turn
  }

  expect log.now() == crossings[0].start()
}

test "a route is left at the first move that differs" {
  var log = Logbook(crossings[0].start())
  for move in read_moves("n . s") { expect log.play(move) }
  expect log.turns_along(read_moves("n w s")) == 1
  expect log.turns_along(read_moves("n .")) == 2
  expect log.turns_along(read_moves("n . s e")) == 3
}

type Deed = wait(is_helped: Bool) | turn_to(u8)

test "a rally has help just while one of its moves is a helped one" (deeds: List<Deed>) {
  var log = Logbook(crossings[0].start()), helped = List<Bool>()
  for deed in deeds {
    match deed {
      :wait(is_helped) => {
        helped = helped[..log.turn] + [is_helped]
        expect log.play(:wait, is_helped: is_helped)
      }
      :turn_to(turn) => log.turn_to(Int(turn) % log.pages.size)
    }

    for turns in 0..=helped.size {
      expect log.has_help_within(turns) == helped[..turns].has(true)
    }
  }
}
