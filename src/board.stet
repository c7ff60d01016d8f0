// The picture of the room, seen from above.
import colors { ColorSupport }
import extra/tui { Frame, Style }
import ./room { Color, Obstacle, Spot, Tile, columns, rows }
import ./scene { Door, Perch, Scene, Step }

const square_width = 5
const square_height = 2

// These include the walls.
pub const width = columns * square_width + 2
pub const height = rows * square_height + 2

const wall = Style { color: :numbered(137) }
const boy = Style { color: :numbered(231), background: :numbered(16), bold: true }
const footprint = boy
const sister = Style { color: :numbered(231), background: :numbered(163), bold: true }

// How the ground looks on a tile. With 16 colors, the nearest to both of the rug's own is the
// lava's red.
table ground_style(tile: Tile, palette: ColorSupport) -> Style {
  :rug | :ansi16 => Style { color: :red, background: :black }
  :rug | _       => Style { color: :numbered(131), background: :numbered(52) }
  _    | _       => Style { color: :numbered(208), background: :numbered(124) }
}

table ink(color: Color?) -> tui.Color {
  some(:blue)   => :numbered(75)
  some(:green)  => :numbered(77)
  some(:yellow) => :numbered(221)
  none          => :numbered(253)
}

// Whatever can be stood on is in reverse video, so that it stands out even without colors.
pub fn solid(color: Color?) -> Style {
  Style { color: ink(color), background: :numbered(16), reverse: true }
}

// A label that fills its square has a shorter form, which leaves a gap before a neighbor's.
table labels(perch: Perch) -> (Str, Str) {
  :furniture(:sofa)         => ("sofa ", "sofa ")
  :furniture(:chair)        => ("chair", "chai ")
  :furniture(:toy_box)      => ("toys ", "toys ")
  :furniture(:coffee_table) => ("table", "tabl ")
  :furniture(:piano)        => ("piano", "pian ")
  :furniture(:pouf)         => ("pouf ", "pouf ")
  :furniture(:stairs)       => ("stair", "stai ")
  :cushion(_)               => ("(~~~)", "(~~) ")
  :stool                    => ("stool", "stoo ")
  :basket                   => (`\###/`, `\##/ `)
  :door                     => ("door ", "door ")
}

table obstacle_art(obstacle: Obstacle) -> [Str; 2] {
  :wall or :doorpost => [" ┌╥┐ ", " └╨┘ "]
  :cat               => [`/\_/\`, "(-.-)"]
  :plant             => [` \|/ `, ` \_/ `]
  :television        => ["┌TV─┐", "└───┘"]
}

// Each beat moves the bubbles in the lava along.
pub fn draw(scene: Scene, beat: Size, palette: ColorSupport) -> Frame {
  var frame = Frame.new((width, height))
  draw_walls(edit frame)
  for row in 0..rows {
    for column in 0..columns {
      draw_square(edit frame, scene, Spot { column, row }, beat, palette)
    }
  }

  put(edit frame, scene.boy, 1, 1, `\o/`, boy)
  frame
}

// Draws a square from the ground up.
fn draw_square(edit frame: Frame, scene: Scene, spot: Spot, beat: Size, palette: ColorSupport) {
  tile = scene.room.tile(spot)
  ground = ground_style(tile, palette)
  match tile {
    :floor => paint(edit frame, spot, [bubble(spot, beat), "  ·  "], ground)
    :rug => paint(edit frame, spot, ["░░░░░", "░░·░░"], ground)
    :furniture(_) => {}
    :obstacle(obstacle) =>
      paint(edit frame, spot, obstacle_art(obstacle), Style { ..ground, color: :numbered(255) })
  }

  draw_door(edit frame, scene, spot, Style { ..ground, color: ink(Perch.door.color()) })
  draw_perch(edit frame, scene, spot)
}

// Draws the door's panel if it's on this square, or a mark if the door can swing here. The handle
// is drawn over its mark, with the other things that he can stand on.
fn draw_door(edit frame: Frame, scene: Scene, spot: Spot, style: Style) {
  if spot == scene.door.panel(scene.room) {
    art = if scene.door is :middle { ["  █  ", "  █  "] } else { ["▄▄▄▄▄", "▀▀▀▀▀"] }
    paint(edit frame, spot, art, style)
  } else if Door.all.any(door => door.handle(scene.room) == spot) {
    put(edit frame, spot, 1, 1, "(·)", style)
  }
}

// Leaves an arrow on each square that a step set out from.
pub fn draw_footprints(edit frame: Frame, route: [Step]) {
  for step in route {
    put(edit frame, step.before.boy, 2, 1, step.move.direction().arrow, footprint)
  }
}

// Marks the square that a forbidden step lands on.
pub fn cross_out(edit frame: Frame, step: Step) {
  put(edit frame, step.after.boy, 1, 1, "NO!", sister)
}

fn draw_walls(edit frame: Frame) {
  frame.put(0, 0, "▗" + "▄".repeat(width - 2) + "▖", wall)
  frame.put(0, height - 1, "▝" + "▀".repeat(width - 2) + "▘", wall)
  for row in 1..height - 1 {
    frame.put(0, row, "▐", wall)
    frame.put(width - 1, row, "▌", wall)
  }
}

// Each square bubbles for a few beats in a long cycle, out of step with its neighbors.
fn bubble(spot: Spot, beat: Size) -> Str {
  match (beat + spot.column * 7 + spot.row * spot.row * 5) % 23 {
    0 => " .   "
    1 => " o   "
    2 => " O   "
    11 | 12 => "   ~ "
    else => "     "
  }
}

// The color's initial is there for those who can't see the color.
fn draw_perch(edit frame: Frame, scene: Scene, spot: Spot) {
  perch = scene.perch_at(spot) else return
  base = if perch.color() is some(color) { "{color.name[..1]}    " } else { "▁▂▄▆█" }
  (full, short) = labels(perch)
  label = if not is_labeled(scene, spot) {
    "     "
  } else if is_labeled(scene, spot.next(:right)) {
    short
  } else {
    full
  }

  paint(edit frame, spot, [label, base[..]], solid(perch.color()))
}

// A piece that covers several squares is named only on the first.
fn is_labeled(scene: Scene, spot: Spot) -> Bool {
  perch = scene.perch_at(spot) else return false
  scene.perch_at(spot.next(:left)) != perch and scene.perch_at(spot.next(:up)) != perch
}

fn paint(edit frame: Frame, spot: Spot, lines: [Str; 2], style: Style) {
  for line, text in lines { put(edit frame, spot, 0, line, text, style) }
}

fn put(edit frame: Frame, spot: Spot, indent: Int, line: Int, text: Str, style: Style) {
  frame.put(
    1 + spot.column * square_width + indent,
    1 + spot.row * square_height + line,
    text,
    style,
  )
}
