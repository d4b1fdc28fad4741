// Reads a deck from a plan, which has a letter for each square:
//
//     .  planks     ~  sea         o  bollard       F  funnel     @  the player
//     T  table      Z  sleeper     C  tea trolley   P  piano
//
// The table and the piano each take two squares.
import ./deck { Deck, Ground, Kind, Piece }
import ./grid { Square }

table ground_for(letter: u8) -> Ground {
  '~'  => :sea
  'o'  => :bollard
  'F'  => :funnel
  else => :planks
}

table kind_for(letter: u8) -> Kind? {
  'T'  => :table
  'Z'  => :sleeper
  'C'  => :trolley
  'P'  => :piano
  else => none
}

pub fn read_deck(plan: Str) -> Deck {
  var ground = List<List<Ground>>(), pieces = List<Piece>()
  var player: Square? = none
  for y, row in plan.words().list() {
    ground.push(row.bytes.map(ground_for))
    for x, letter in row.bytes {
      if letter == '@' { player = Square { x, y } }
      if kind_for(letter) is some(kind) { add_square(edit pieces, kind, Square { x, y }) }
    }
  }

  Deck { ground, pieces, player: player else panic("the plan has no player") }
}

fn add_square(edit pieces: List<Piece>, kind: Kind, at: Square) {
  if kind is :table | :piano and pieces.find_where(piece => piece.kind == kind) is some(index) {
    pieces[index].shape = if pieces[index].at.y == at.y { :lengthwise } else { :crosswise }
  } else {
    pieces.push(Piece { kind, at })
  }
}
