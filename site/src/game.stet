// The crossing that's being played, and the move that the player is making up their mind about.
import storage
import ./progress
import ./rallies
import ./rules/course { course_of }
import ./rules/grid { Heading }
import ./rules/incident { incident_in }
import ./rules/inspection { starts }
import ./rules/logbook { Logbook }
import ./rules/rally { Move, Refusal }
import ./rules/voyage { crossings }
import ./sound
import ./spots { Spot }
import ./watch

const turn_ms = 620.0

// That's as long as a shot and its return take.
pub const tilts_shown = 10

pub table Tool | label: Str {
  step         | "Step"
  swing        | "Swing"
  wedge        | "Wedge"
}

pub fn Tool.move(self, way: Heading) -> Move {
  match self {
    :step => :step(way)
    :swing => :swing(way)
    :wedge => :wedge(way)
  }
}

// The way that the player last aimed or swung, and whether they've aimed since reaching this turn.
data Bat { last_aimed: Heading, is_aimed_afresh: Bool = false }

// An undone swing comes first, so that a player who just hits makes it again and wipes nothing.
fn Bat.aim(self, kept: Logbook) -> Heading {
  match kept.moves.get(kept.turn) {
    some(:swing(way)) if not @is_aimed_afresh => way
    else => @last_aimed
  }
}

pub var index = progress.last_index()
pub var log = kept_log(@index)
pub var refusal: Refusal? = none
var chosen_tool = Tool.step
var bat = Bat { last_aimed: last_aim(@log) }

// Where the mouse is. That counts from when it moves or clicks, until a key or a finger plays.
var mouse_spot: Spot? = none
pub var is_by_mouse = false

// What a finger has slid onto, until it's lifted.
var touched_move: Move? = none

// Whether the last press was a finger's. It's noted on the way down, since not every browser's
// click says what made it.
pub var is_by_touch = false

// How many of the coming tilts the ghosts on deck look through.
pub var tilts_ahead: Size = 1

// The turn that the picture has reached. It follows the logbook, and never holds up a move.
pub var playhead = F64(@log.turn)

pub live crossing = crossings[@index]
pub live rally = @log.now()
pub live tool = if @rally.stage() == :on_the_bat { Tool.swing } else { @chosen_tool }
pub live turn_shown = @playhead.floor().to_int_clamped(0, @log.turn)
pub live is_still = @playhead == F64(@log.turn)
pub live is_celebrating = @is_still and @rally.stage() == :complete
pub live aim = @bat.aim(@log)

live pointed_move = if @is_by_mouse and @mouse_spot is some(spot) {
  @open_moves.first_where(move => spot.is_on(move, @rally.deck.player))
} else {
  @touched_move
}

// The move that Space would make. The picture is drawn for it, unless another is pointed at.
pub live ready_move = if @tool == :swing { Move.swing(@aim) } else { Move.wait }
pub live considered = @pointed_move else @ready_move
pub live foreseen = @rally.foresee(@considered, @tilts_ahead)
pub live course_ahead = course_of(@rally, @considered)

pub live open_moves = (Heading.all.map(way => @tool.move(way)) + [Move.wait]).filter(
  move => @rally.refusal(move) is none
)

fn kept_log(at: Int) -> Logbook { rallies.reopen(crossings[at].name, starts[at].rally) }

fn keep_log() {
  claim identical(@log, old @log)

  rallies.keep(@crossing.name, @log)
}

live other_tabs = storage.watch(rallies.key_prefix, on.outside_change: { _ = catch_up() })

// Shows the rally as another tab or visit has left it, and returns false if none has changed it.
// News can come late, so each move or undo asks too, and is dropped if the deck was out of date.
fn catch_up() -> Bool {
  claim if result { @log != old @log } else { identical(@log, old @log) }

  show(rallies.successor_to(@crossing.name, @log) else return false)
  true
}

fn show(take opened: Logbook) {
  claim identical(@log, opened)

  @log = opened
  @playhead = F64(@log.turn)
  @bat = Bat { last_aimed: last_aim(@log) }
  settle()
}

// The bat stays aimed the way that it was last swung.
fn last_aim(kept: Logbook) -> Heading {
  for move in reverse kept.moves[..kept.turn] {
    if move is :swing(way) { return way }
  }

  :e
}

pub fn aim_at(way: Heading) { @bat = Bat { last_aimed: way, is_aimed_afresh: true } }

// The bat stays aimed at a swing that has been under the mouse.
fn aim_at_the_mouse() {
  if @pointed_move is some(:swing(way)) { aim_at(way) }
}

pub fn point_at(spot: Spot?, is_finger: Bool) {
  if is_finger { @touched_move = none } else { @mouse_spot = spot }
  aim_at_the_mouse()
}

// A finger that slips as it taps mustn't aim, or that same tap would hit.
pub fn slide_on(move: Move, is_finger: Bool) {
  if is_finger and move is not :swing(_) { @touched_move = move }
}

pub fn wake_mouse() {
  @is_by_mouse = true
  aim_at_the_mouse()
}

pub fn rest_mouse() { @is_by_mouse = false }

pub fn note_press(is_finger: Bool) { @is_by_touch = is_finger }

// A click or a tap on a move. A finger can't hover, so it aims a swing with a tap.
pub fn pick(move: Move) {
  claim if old @is_by_touch and move is :swing(way) and way != (old @bat).aim(old @log) {
    @bat.aim(@log) == way and identical(@log, old @log)
  }

  if @is_by_touch and move is :swing(way) and way != @bat.aim(@log) {
    aim_at(way)
    @refusal = none
  } else {
    play(move)
  }
}

pub fn look_ahead(tilts: Size) { @tilts_ahead = tilts }

pub fn play(move: Move) {
  if catch_up() or not take_turn(move, watch.showing is not none) { return }
  keep_log()
  sound.start_of_turn(move)
  if @rally.stage() == :complete {
    progress.record_rally(@crossing.name, @rally.turn, @log.has_help_within(@log.turn))
  }
}

// Returns false if the move is refused. It calls no port, since a proof forgets the vars at one.
fn take_turn(move: Move, is_helped: Bool) -> Bool {
  claim result == ((old @log).now().refusal(move) is none)
  claim if result { @log.turn == old @log.turn + 1 } else { identical(@log, old @log) }
  claim if result { (old @log).now().after(move) == @log.now() }
  claim every earlier in 0..=old @log.turn { @log.pages[earlier] == (old @log.pages)[earlier] }
  claim if (old @log.moves).get(old @log.turn) == move {
    result and @log.moves == old @log.moves and @log.pages == old @log.pages
  } else if result {
    @log.moves.size == @log.turn
  }

  claim if result {
    @log.has_help_within(@log.turn) == (is_helped or (old @log).has_help_within(old @log.turn))
  }

  if not @log.play(move, is_helped: is_helped) {
    @refusal = @rally.refusal(move)
    return false
  }

  if move is :swing(way) { @bat.last_aimed = way }
  @bat.is_aimed_afresh = false

  // The picture may still have been rewinding through turns that this move has replaced.
  @playhead = min(@playhead, F64(@log.turn - 1))
  settle()
  true
}

pub fn sail_to(destination: Int) {
  watch.end()
  @index = destination
  show(kept_log(destination))
  progress.record_visit(@crossing.name)
}

pub fn turn_to(turn: Int) {
  claim catch_up returned true or (@log.pages == old @log.pages and @log.helped == old @log.helped)
  claim catch_up returned true or @log.turn == max(0, min(turn, @log.pages.size - 1))

  if catch_up() { return }
  before = @log.turn
  @log.turn_to(turn)
  if @log.turn != before {
    @bat.is_aimed_afresh = false
    keep_log()
  }

  settle()
}

pub fn undo() {
  claim catch_up returned true
    or (@log.turn == max(old @log.turn - 1, 0) and @log.pages == old @log.pages)

  turn_to(@log.turn - 1)
}

pub fn redo() {
  claim catch_up returned true
    or (@log.turn == min(old @log.turn + 1, @log.moves.size) and @log.pages == old @log.pages)

  turn_to(@log.turn + 1)
}

// Why a tool is no use in any direction, if it isn't.
pub fn objection_to(wanted: Tool) -> Refusal? {
  reason = @rally.refusal(wanted.move(:n))
  if reason == :blocked { none } else { reason }
}

pub fn choose(wanted: Tool) {
  @refusal = objection_to(wanted)
  if @refusal is none { @chosen_tool = wanted }
  @touched_move = none
  @tilts_ahead = 1
  aim_at_the_mouse()
}

// Drops whatever was half done when the deck changed.
fn settle() {
  claim identical(@log, old @log)

  @chosen_tool = :step
  @touched_move = none
  @tilts_ahead = 1
  @refusal = none
  aim_at_the_mouse()
}

task follow_the_logbook {
  run while @playhead != F64(@log.turn)

  var last_frame = await Window.next_frame()
  loop {
    now = await Window.next_frame()
    advance_playhead(now - last_frame)
    last_frame = now
  }
}

// The further behind the picture is, the faster it goes.
fn advance_playhead(elapsed_ms: F64) {
  goal = F64(@log.turn)
  gap = (goal - @playhead).abs()
  is_instant = Window.matches_media("(prefers-reduced-motion: reduce)")
  stride = if is_instant { gap } else { max(1.0, gap * 4.0 - 3.0) * elapsed_ms / turn_ms }
  shown_before = @turn_shown
  @playhead = goal.clamp(@playhead - 2.0 * stride, @playhead + stride)
  if @turn_shown > shown_before { sound.end_of_turn(incident_in(@log, @turn_shown)) }
}
