import random
import ./room { Color, Direction }
import ./route { end_of }
import ./scene { Move, Scene, Step }

// A hop, three scoots, two hops, two swings, two hops, two tosses and a hop.
pub const by_door = ">^^^>> >>>v bv g>>"

// A hop, two scoots, a hop, a toss, a hop, two rides and a hop.
pub const by_basket = ">v>v b>> >^>"

// A scoot, and three tosses, by way of the table and the pouf.
pub const by_table = ">> b> >>> g> > y> >"

table direction_for(symbol: u8) -> Direction? {
  '>'  => :right
  '<'  => :left
  '^'  => :up
  'v'  => :down
  else => none
}

// Reads moves such as ">> b^", in which b, g or y tosses that cushion the way that follows.
pub fn moves(script: Str) -> List<Move> {
  var found = List<Move>(), aimed: Color? = none
  for symbol in script.bytes {
    if direction_for(symbol) is some(direction) {
      found.push(if aimed.take() is some(color) { :toss(color, direction) } else { :go(direction) })
    } else if symbol != ' ' {
      aimed = Color.all.first_where(color => color.name[0] == symbol) else panic("not a move")
    }
  }

  found
}

// The steps that a script makes from the sofa, with no rules.
pub fn steps(script: Str) -> List<Step> {
  var made = List<Step>(), now = Scene.start(:monday)
  for at, move in moves(script) {
    :made(step) = now.attempt(move) else panic("move {at + 1} of {script} is blocked")
    made.push(step)
    now = step.after
  }

  made
}

// These leave him in each part of the room, and after each trick.
const openings: List<Text> = [
  "",
  ">> b> > >",
  ">^^^>>>",
  ">^^^>>>>>",
  ">^^^>>> <<<v",
  ">^^^>>> v> b> >",
  ">v>v b>>",
  ">v>v b>> >^",
  ">v>v b>> ^<^^>",
]

// Each of the openings, followed by up to 40 random steps.
pub fn rambles(seed: Int) -> List<List<Step>> {
  var rng = random.new(seed), routes = List<List<Step>>()
  choices = moves("><^v".repeat(8) + "b> b< b^ bv g> g< g^ gv y> y< y^ yv")
  for opening in openings {
    var walk = steps(opening)
    for _ in 0..40 {
      move = choices[rng.below(choices.size)]
      if end_of(:monday, walk).attempt(move) is :made(step) { walk.push(step) }
    }

    routes.push(walk)
  }

  routes
}
