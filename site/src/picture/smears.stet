// The soft marks that moving things leave, which fade over the next few turns.
import ../rules/deck { Kind, Shape }
import ../rules/logbook { Logbook }
import ./chalk { Point, center, wobble }
import ./frame { Frame, frame_at }
import ./measures { square_size }

const turns_to_fade = 3

// A smear with no kind is the player's.
data Smear { kind: Kind?, shape: Shape = :single, from: Point, to: Point }

fn smears_in(frame: Frame) -> List<Smear> {
  deck = frame.before.deck
  var smears: List<Smear> = [Smear { kind: none, from: center(deck.player), to: frame.player() }]
  for i, piece in deck.pieces {
    smears.push(Smear {
      kind: piece.kind,
      shape: piece.shape,
      from: center(piece.at),
      to: frame.piece(i),
    })
  }

  smears.filter(smear => smear.from != smear.to)
}

// Streaks of uneven length, side by side, like those from the flat of a stick of chalk.
fn Smear.streaks(self, reach: F64) -> Text {
  is_sideways = @from.y == @to.y
  squares_across = if is_sideways { @shape.height } else { @shape.width }
  var path = ""
  for streak in 0..squares_across * 8 - 2 {
    across = F64(streak) * square_size / 8.0 - 31.0
    (dx, dy) = if is_sideways { (0.0, across) } else { (across, 0.0) }
    tail = @to.toward(@from, reach + 0.14 * wobble(across + reach + @from.x))
    path += "M{@to.moved(dx, dy).pair()} L{tail.moved(dx, dy).pair()} "
  }

  path
}

pub view Smears(log: Logbook, playhead: F64) {
  live newest = playhead.ceil().to_int_clamped(0, log.moves.size)

  for turn in max(@newest - turns_to_fade, 1)..=@newest {
    age = max(playhead - F64(turn), 0.0) / F64(turns_to_fade)
    if age >= 1.0 { continue }
    for i, smear in smears_in(frame_at(log, min(playhead, F64(turn)))) key i {
      <g class="smear of-{smear.kind?.name else "player"}" opacity={1.0 - age}>
        <path class="broad" d={smear.streaks(1.0)}/>
        <path class="broad" d={smear.streaks(0.5)}/>
        <path class="thin" d={smear.streaks(0.8)}/>
      </g>
    }
  }
}
