import ./room { Color, Direction }
import ./scene { Move, Scene, Step }

// A hop, three scoots, two hops, two swings, two hops, two tosses and a hop.
pub const by_door = ">^^^>> >>>v bv g>>"

// A hop, two scoots, a hop, a toss, a hop, two rides and a hop.
pub const by_basket = ">v>v b>> >^>"

table direction_for(symbol: u8) -> Direction? {
  '>'  => :right
  '<'  => :left
  '^'  => :up
  'v'  => :down
  else => none
}

// Reads moves such as ">> b^", in which b, g or y tosses that cushion the way that follows.
pub fn moves(script: Str) -> List<Move> {
  var found = List<Move>(), aimed: Color? = none
  for symbol in script.bytes {
    if direction_for(symbol) is some(direction) {
      found.push(if aimed.take() is some(color) { :toss(color, direction) } else { :go(direction) })
    } else if symbol != ' ' {
      aimed = Color.all.first_where(color => color.name[0] == symbol) else panic("not a move")
    }
  }

  found
}

// The steps that a script makes from the sofa, with no rules.
pub fn steps(script: Str) -> List<Step> {
  var made = List<Step>(), now = Scene {}
  for at, move in moves(script) {
    :made(step) = now.attempt(move) else panic("move {at + 1} of {script} is blocked")
    made.push(step)
    now = step.after
  }

  made
}
