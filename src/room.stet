// The rooms: the parts that never move, and where the rest starts.

pub const columns = 11
pub const rows = 7

// A square of the room, counted from the top left. The walls count as squares too.
pub data Spot { column: Column, row: Row }

pub type Column = Int where -1 <= it <= columns
pub type Row = Int where -1 <= it <= rows

pub table Direction | columns: Int | rows: Int | arrow: Str {
  right             | 1            | 0         | "→"
  up                | 0            | -1        | "↑"
  down              | 0            | 1         | "↓"
  left              | -1           | 0         | "←"
}

pub type Color = blue | green | yellow

// What the boy can stand on.
pub table Furniture | title: Str | color: Color? {
  sofa              | "sofa"     | :blue
  chair             | "chair"    | :green
  toy_box           | "toy box"  | :yellow
  coffee_table      | "table"    | :green
  piano             | "piano"    | :blue
  pouf              | "pouf"     | :yellow
  stairs            | "stairs"   | none
}

// What nothing can land on or pass through.
pub table Obstacle | title: Str {
  wall             | "wall"
  doorpost         | "doorpost"
  cat              | "cat"
  plant            | "plant"
  television       | "TV"
}

// The bare floor and the rug are both lava.
pub type Tile = floor | rug | furniture(Furniture) | obstacle(Obstacle)

pub table Room | title: Str {
  monday       | "Monday"
  tuesday      | "Tuesday"
  wednesday    | "Wednesday"
  thursday     | "Thursday"
  friday       | "Friday"
}

// The rooms are numbered from 1.
pub type RoomNumber = Int where 1 <= it <= 5

pub fn Room.numbered(number: RoomNumber) -> Room { Room.all[number - 1] }

pub fn Room.number(self) -> RoomNumber { Int(self) + 1 }

// The stool is s, the basket w, or W if it's on the rug, and the door's handle d.
table plan(room: Room) -> [Str; 7] {
  :monday    => [
    "*.Cd.|..P..",
    "....~~~.P*.",
    "S..~~~~~..E",
    "Ss.~TTT~O.E",
    "S..~~~~~...",
    "..B~W~~~..@",
    "V...~~~.*..",
  ]
  :tuesday   => [
    "..@..|.d.*S",
    "E.~T~~C..wS",
    "E.~T~~...sS",
    "..~T~~....*",
    "..~~~~.....",
    "........P.B",
    ".O..V.*.P..",
  ]
  :wednesday => [
    "*..O.d.|..E",
    "PP.~~~~~..E",
    "w..~~~~~.*@",
    "...~~TTT...",
    "C.s~~~~~..V",
    "....B.....*",
    "SSS........",
  ]
  :thursday  => [
    "E....|.d.**",
    "E.........V",
    ".......O...",
    "*.TTT~B.w..",
    "..~~~~~..PP",
    "..~~~~~C.s.",
    "..~~@~~.SSS",
  ]
  :friday    => [
    "Sd.|..B.V..",
    "S....~~~~..",
    "S....O~T~PP",
    "...C.~~T~..",
    "...w.~~T~@.",
    "..s.......E",
    ".**....*..E",
  ]
}

table tile_for(symbol: u8) -> Tile {
  '.' or 's' or 'w' or 'd' => :floor
  '~' or 'W'               => :rug
  'S'                      => :furniture(:sofa)
  'C'                      => :furniture(:chair)
  'B'                      => :furniture(:toy_box)
  'T'                      => :furniture(:coffee_table)
  'P'                      => :furniture(:piano)
  'O'                      => :furniture(:pouf)
  'E'                      => :furniture(:stairs)
  '|'                      => :obstacle(:doorpost)
  '@'                      => :obstacle(:cat)
  '*'                      => :obstacle(:plant)
  'V'                      => :obstacle(:television)
  else                     => :obstacle(:wall)
}

// Where things are at the start of a crossing.
pub data Places { boy: Spot, stool: Spot, basket: Spot, handle: Spot, doorpost: Spot, cat: Spot }

fn spots_marked(room: Room, symbols: Str) -> List<Spot> {
  var found = List<Spot>()
  for row, line in plan(room) {
    for column, symbol in line.bytes {
      if symbols.bytes.has(symbol) { found.push(Spot { column, row }) }
    }
  }

  found
}

const places_by_room: List<Places> = Room.all.map(room => Places {
  boy: spots_marked(room, "S")[1],  // The middle of the sofa.
  stool: spots_marked(room, "s")[0],
  basket: spots_marked(room, "wW")[0],
  handle: spots_marked(room, "d")[0],
  doorpost: spots_marked(room, "|")[0],
  cat: spots_marked(room, "@")[0],
})

pub fn Room.places(self) -> Places { places_by_room[Int(self)] }

// The search looks at tiles all the time, so each room's are worked out in advance, row by row.
const tiles: List<Tile> =
  Room.all.flat_map(room => plan(room).flat_map(line => line.bytes.map(tile_for)))

pub fn Room.tile(self, spot: Spot) -> Tile {
  if not (0 <= spot.column < columns and 0 <= spot.row < rows) { return :obstacle(:wall) }
  tiles[(Int(self) * rows + spot.row) * columns + spot.column]
}

pub fn Spot.next(self, direction: Direction) -> Spot {
  Spot { column: @column + direction.columns, row: @row + direction.rows }
}

expect Room.all.all(room => plan(room).all(line => line.size == columns))
expect Room.all.all(room => room.tile(room.places().cat) == :obstacle(:cat))
expect Room.monday.tile(Spot { column: 0, row: 3 }) == :furniture(:sofa)
expect Room.monday.tile(Spot { column: 0, row: 3 }.next(:right)) == :floor
expect Room.monday.tile(Spot { column: 0, row: 3 }.next(:left)) == :obstacle(:wall)
expect Room.monday.tile(Spot { column: 4, row: 6 }.next(:down)) == :obstacle(:wall)
