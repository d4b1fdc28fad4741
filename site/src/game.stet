// The crossing that's being played, and its rally, which is saved after each change.
import ./progress
import ./rallies
import ./rules/inspection { starts }
import ./rules/logbook { Logbook }
import ./rules/rally { Move }
import ./rules/voyage { crossings }

// What came of asking for a move or another turn. With `opened`, a whole rally was put in place of
// the one that was on the deck.
pub type Outcome = opened | moved(Move) | refused(Move) | turned | stayed

pub var index = progress.last_index()
pub var log = kept_log(@index)

pub live crossing = crossings[@index]
pub live rally = @log.now()

fn kept_log(at: Int) -> Logbook { rallies.reopen(crossings[at].name, starts[at].rally) }

fn keep_log() {
  claim identical(@log, old @log)

  rallies.keep(@crossing.name, @log)
}

// Opens the rally as another tab or visit has left it, and returns false if none has changed it.
// News can come late, so each move or undo asks too, and is dropped if the deck was out of date.
pub fn catch_up() -> Bool {
  claim if result { @log != old @log } else { identical(@log, old @log) }

  rallies.forget_if_replaced(@crossing.name)
  @log = rallies.successor_to(@crossing.name, @log) else return false
  true
}

pub fn sail_to(destination: Int) {
  @index = destination
  @log = kept_log(destination)
  progress.record_visit(@crossing.name)
}

pub fn play(move: Move, is_helped: Bool) -> Outcome {
  if catch_up() { return :opened }
  if not take_turn(move, is_helped) { return :refused(move) }
  keep_log()
  if @rally.stage() == :complete {
    progress.record_rally(@crossing.name, @rally.turn, @log.has_help_within(@log.turn))
  }

  :moved(move)
}

// Returns false if the move is refused. It calls no port, since a proof forgets the vars at one.
fn take_turn(move: Move, is_helped: Bool) -> Bool {
  claim result == ((old @log).now().refusal(move) is none)
  claim if result { @log.turn == old @log.turn + 1 } else { identical(@log, old @log) }
  claim if result { (old @log).now().after(move) == @log.now() }
  claim every earlier in 0..=old @log.turn { @log.pages[earlier] == (old @log.pages)[earlier] }
  claim if (old @log.moves).get(old @log.turn) == move {
    result and @log.moves == old @log.moves and @log.pages == old @log.pages
  } else if result {
    @log.moves.size == @log.turn
  }

  claim if result {
    @log.has_help_within(@log.turn) == (is_helped or (old @log).has_help_within(old @log.turn))
  }

  @log.play(move, is_helped: is_helped)
}

pub fn turn_to(turn: Int) -> Outcome {
  claim catch_up returned true or (@log.pages == old @log.pages and @log.helped == old @log.helped)
  claim catch_up returned true or @log.turn == max(0, min(turn, @log.pages.size - 1))

  if catch_up() { return :opened }
  before = @log.turn
  @log.turn_to(turn)
  if @log.turn == before { return :stayed }
  keep_log()
  :turned
}
