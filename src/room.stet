// The parts of the living room that never move.

pub const columns = 11
pub const rows = 7

// A square of the room, counted from the top left. The walls count as squares too.
pub data Spot { column: Column, row: Row }

pub type Column = Int where -1 <= it <= columns
pub type Row = Int where -1 <= it <= rows

pub table Direction | columns: Int | rows: Int | arrow: Str {
  right             | 1            | 0         | "→"
  up                | 0            | -1        | "↑"
  down              | 0            | 1         | "↓"
  left              | -1           | 0         | "←"
}

pub type Color = blue | green | yellow

// What the boy can stand on.
pub table Furniture | title: Str | color: Color? {
  sofa              | "sofa"     | :blue
  chair             | "chair"    | :green
  toy_box           | "toy box"  | :yellow
  coffee_table      | "table"    | :green
  piano             | "piano"    | :blue
  pouf              | "pouf"     | :yellow
  stairs            | "stairs"   | none
}

// What nothing can land on or pass through.
pub table Obstacle | title: Str {
  wall             | "wall"
  doorpost         | "doorpost"
  cat              | "cat"
  plant            | "plant"
  television       | "TV"
}

// The bare floor and the rug are both lava.
pub type Tile = floor | rug | furniture(Furniture) | obstacle(Obstacle)

const plan: [Str; 7] = [
  "*.C..|..P..",
  "....~~~.P*.",
  "S..~~~~~..E",
  "S..~TTT~O.E",
  "S..~~~~~...",
  "..B~~~~~..@",
  "V...~~~.*..",
]

pub const cat = Spot { column: 10, row: 5 }

table tile_for(symbol: u8) -> Tile {
  '.'  => :floor
  '~'  => :rug
  'S'  => :furniture(:sofa)
  'C'  => :furniture(:chair)
  'B'  => :furniture(:toy_box)
  'T'  => :furniture(:coffee_table)
  'P'  => :furniture(:piano)
  'O'  => :furniture(:pouf)
  'E'  => :furniture(:stairs)
  '|'  => :obstacle(:doorpost)
  '@'  => :obstacle(:cat)
  '*'  => :obstacle(:plant)
  'V'  => :obstacle(:television)
  else => :obstacle(:wall)
}

pub fn Spot.tile(self) -> Tile {
  if not (0 <= @column < columns and 0 <= @row < rows) { return :obstacle(:wall) }
  tile_for(plan[@row][@column])
}

pub fn Spot.next(self, direction: Direction) -> Spot {
  Spot { column: @column + direction.columns, row: @row + direction.rows }
}

expect plan.all(line => line.size == columns)
expect cat.tile() == :obstacle(:cat)
expect Spot { column: 0, row: 3 }.tile() == :furniture(:sofa)
expect Spot { column: 0, row: 3 }.next(:right).tile() == :floor
expect Spot { column: 0, row: 3 }.next(:left).tile() == :obstacle(:wall)
expect Spot { column: 4, row: 6 }.next(:down).tile() == :obstacle(:wall)
