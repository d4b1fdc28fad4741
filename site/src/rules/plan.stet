// The notation that crossings are written in. A deck's plan has a letter for each square:
//
//     .  planks     ~  sea         o  bollard       F  funnel     @  the player
//     T  table      Z  sleeper     C  tea trolley   P  piano
//
// The table and the piano each take two squares.
import ./deck { Deck, Ground, Kind, Piece }
import ./grid { Heading, Square, Tilt }
import ./rally { Move, Roll }

table ground_for(letter: u8) -> Ground {
  '~'  => :sea
  'o'  => :bollard
  'F'  => :funnel
  else => :planks
}

table kind_for(letter: u8) -> Kind? {
  'T'  => :table
  'Z'  => :sleeper
  'C'  => :trolley
  'P'  => :piano
  else => none
}

pub fn read_deck(plan: Str) -> Deck {
  var ground = List<List<Ground>>(), pieces = List<Piece>()
  var player: Square? = none
  for y, row in plan.words().list() {
    ground.push(row.bytes.map(ground_for))
    for x, letter in row.bytes {
      if letter == '@' { player = Square { x, y } }
      if kind_for(letter) is some(kind) { add_square(edit pieces, kind, Square { x, y }) }
    }
  }

  Deck { ground, pieces, player: player else panic("the plan has no player") }
}

fn add_square(edit pieces: List<Piece>, kind: Kind, at: Square) {
  if kind is :table | :piano and pieces.find_where(piece => piece.kind == kind) is some(index) {
    pieces[index].shape = if pieces[index].at.y == at.y { :lengthwise } else { :crosswise }
  } else {
    pieces.push(Piece { kind, at })
  }
}

table tilt_for(letter: u8) -> Tilt {
  '^'  => :port
  'v'  => :starboard
  '>'  => :bow
  '<'  => :stern
  '-'  => :level
  else => panic("a roll has an unknown tilt")
}

// A roll is written as arrows that point downhill, with a dash where the deck is level: "^-v-".
pub fn read_roll(arrows: Str) -> Roll {
  Roll.of(arrows.bytes.map(tilt_for)) else panic("a roll is empty")
}

// Moves are written with compass points. "n" is a step up, "+n" a wedge, "!n" a swing and "." a
// wait.
pub fn read_moves(words: Str) -> List<Move> { words.words().list().map(read_move) }

fn read_move(word: Str) -> Move {
  if word == "." { return :wait }
  if word.strip_prefix("+") is some(point) { return :wedge(read_heading(point)) }
  if word.strip_prefix("!") is some(point) { return :swing(read_heading(point)) }
  :step(read_heading(word))
}

fn read_heading(point: Str) -> Heading {
  Heading.from_name(point) else panic("a move has an unknown heading")
}
