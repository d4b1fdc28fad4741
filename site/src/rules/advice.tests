import random
import ./plan { read_moves }
import ./search { plain_way_from }
import ./voyage { crossings }

fn first_notes(crossing: Int) -> Notes {
  Notes(crossings[crossing - 1].start(), crossings[crossing - 1].route())
}

fn log_of(crossing: Int, moves: Str) -> Logbook {
  played = read_moves(moves)
  Logbook.replayed(crossings[crossing - 1].start(), played, played.size)
    else panic("a move was refused")
}

fn notes_on(crossing: Int, moves: Str) -> Notes {
  first_notes(crossing).after_thinking(read_moves(moves))
}

fn last_chance_in(crossing: Int, moves: Str) -> Int? {
  :no_way(turn) = try notes_on(crossing, moves).advice_for(log_of(crossing, moves)) else return none
  turn
}

// In Eiderdown Sound, a way comes back into sight at turn 2.
test last_chance_in {
  4, "w w w w !e . ."           => none
  4, "w w w w !e . . ."         => 7
  4, "w w w w !e . . . . . . ." => 7
  3, "e e"                      => 1
  3, "e e w"                    => 1
  15, ". n"                     => 1
  6, "."                        => 0
  6, ". ."                      => none
}

test "on a route he keeps to it without thinking, even where he would prefer another move" {
  (notes, route) = (first_notes(15), crossings[14].route())
  log = log_of(15, "w w n n !w s")
  expect notes.advice_for(log) == :way(route[6..]) and route[6] == :wedge(:w)
  expect plain_way_from(log.now()) is some(way) and way[0] != :wedge(:w)
  expect notes_on(15, "w w n n !w . .").advice_for(log) == :way(route[6..])
}

test "he says nothing about a turn or a crossing that he hasn't thought about" {
  notes = notes_on(2, "n .")
  for moves in ["n", "n n", "n . . .", "w ."] { expect notes.advice_for(log_of(2, moves)) is none }
  expect notes.advice_for(log_of(1, "n .")) is none and notes.advice_for(log_of(1, "")) is none
}

test "his way can be followed to its end with no more thought" {
  (crossing, moves) = each((2, "n ."), (6, ". ."), (15, "."), (15, "w w n n !w . ."))
  notes = notes_on(crossing, moves)
  var log = log_of(crossing, moves)
  some(:way(way)) = notes.advice_for(log) else panic("he sees no way")
  for done, move in way {
    expect notes.advice_for(log) == :way(way[done..])
    expect notes.after_thinking(log.moves).advice_for(log) == :way(way[done..])
    expect log.play(move)
  }

  expect log.now().stage() == :complete
}

// The steward's advice as README.md defines it, worked out afresh for each turn.
fn plain_advice(log: Logbook, route: [Move]) -> Advice {
  for turn in reverse 0..=log.turn {
    is_on_route = turn <= route.size and log.moves[..turn] == route[..turn]
    way: List<Move>? = if is_on_route { route[turn..] } else { plain_way_from(log.pages[turn]) }
    if way is some(found) {
      return if turn == log.turn { :way(found) } else { :no_way(turn) }
    }
  }

  panic("the start has no way")
}

test "whatever is played, undone or skipped between his looks, his advice is the rule's" {
  set_time_limit(120s)
  (crossing, seed) = (each(1, 2, 4), each(1, 2, 3))
  (route, strays) = (crossings[crossing - 1].route(), read_moves(". . n e s w !e"))
  var log = log_of(crossing, ""), notes = first_notes(crossing), dice = random.new(seed)
  for _ in 0..80 {
    match (dice.below(8), notes.advice_for(log)) {
      (0, _) => log.turn_to(dice.below(log.pages.size))
      (1, _) => log.turn_to(log.turn - 1)
      (2..=5, some(:way([move, ..]))) => expect log.play(move)
      else => _ = log.play(strays[dice.below(strays.size)])
    }

    if dice.below(3) > 0 {
      notes = notes.after_thinking(log.moves[..log.turn])
      expect notes.advice_for(log) is not none
    }

    if notes.advice_for(log) is some(advice) { expect advice == plain_advice(log, route) }
  }
}

test "he looks back over three thousand turns of waiting" {
  set_time_limit(120s)
  expect last_chance_in(3, "e +e s" + " .".repeat(3000)) == 1
}
