// A bounded, breadth-first search for a way to the stairs.
import ./room { Color, Direction, Room, columns, rows }
import ./route { end_of, is_crossing }
import ./rules { Rule }
import ./scene { Move, Past, Scene, Step }

// The search gives up when it has reached this many positions.
pub const max_positions = 50_000

// The same for a careful search, which takes about a second to get that far.
const max_exact_positions = 1_000_000

const all_moves: List<Move> = Direction.all.map(way => Move.go(way))
  + Color.all.flat_map(color => Direction.all.map(way => Move.toss(color, way)))

// A move, the scene after it, and the node that it follows, if it isn't the search's first step.
type Node { move: Move, scene: Scene, parent: Size? }

// A rough position leaves out just where the cushions that he left behind are lying. So the search
// may miss a way, but can't invent one. An exact one leaves out nothing that matters, but there are
// far more of them.
pub type Detail = rough | exact

// Scenes with the same position are explored only once.
//
// Its parts are the digits of two numbers, since hashing them one by one took a third of the time.
type Position { things: Int, past: Int }

fn position(scene: Scene, rules: [Rule], detail: Detail) -> Position {
  var things = Int(scene.door)
  for spot in [scene.boy, scene.stool, scene.basket] {
    things = (things * rows + spot.row) * columns + spot.column
  }

  match detail {
    :rough => for cushion in scene.cushions {
      things = things * 3 + if cushion is none { 0 } else if cushion == scene.boy { 1 } else { 2 }
    }
    :exact => for square in cushion_squares(scene, rules) {
      things = things * (rows * columns + 1) + square
    }
  }

  kept = relevant_past(scene.past, rules)
  var past = if kept.last is some((trick, way)) { 1 + 4 * Int(trick) + Int(way) } else { 0 }
  for uses in kept.uses { past = past * 256 + uses }  // No limit is above 255.
  for has_stood in kept.stood_on {
    past = past * 2 + if has_stood { 1 } else { 0 }
  }

  Position { things, past }
}

// Numbers the square that each cushion lies on from 1, and gives 0 for one that he's carrying.
// Without a rule about colors, it doesn't matter which cushion is which.
fn cushion_squares(scene: Scene, rules: [Rule]) -> [Int; 3] {
  var squares = [0; 3]
  for at, cushion in scene.cushions {
    if cushion is some(spot) { squares[at] = 1 + spot.row * columns + spot.column }
  }

  if not rules.any(rule => rule is :colors(_, _)) { squares.sort() }
  squares
}

// Returns just the part of the past that these rules ask about.
fn relevant_past(past: Past, rules: [Rule]) -> Past {
  var kept = Past {}
  for rule in rules {
    match rule {
      :limit(trick, _) => kept.uses[Int(trick)] = past.uses[Int(trick)]
      :not_after(_, earlier) => if past.uses[Int(earlier)] > 0 and kept.uses[Int(earlier)] == 0 {
        kept.uses[Int(earlier)] = 1
      }
      :ticket(_, booth) => kept.stood_on[Int(booth)] = past.stood_on[Int(booth)]
      :zigzag(trick) => if past.last is some((used, _)) and used == trick { kept.last = past.last }
      :colors(_, _) | :heading(_, _) | :keep_out(_, _) | :speed_limit(_) => {}
    }
  }

  kept
}

// Returns a whole crossing that begins with `start`, or none if it doesn't find one in time.
// `start` has to obey the rules, and not yet be at the stairs.
pub fn find_crossing(
  room: Room,
  rules: [Rule],
  start: [Step] = [],
  bound: Size = max_positions,
  detail: Detail = :rough,
) -> List<Step>? {
  claim if result is some(found) {
    is_crossing(room, found, rules) and start.is_prefix_of(found)
  }

  claim (result is none) == (explore(rules, outset(room, start, rules), bound, detail) is none)

  var found = copy start
  for move in try explore(rules, outset(room, start, rules), bound, detail) {
    :made(step) = end_of(room, found).attempt(move) else panic("the search's move can't be made")
    found.push(step)
  }

  if not is_crossing(room, found, rules) { panic("the search's route isn't a legal crossing") }
  found
}

// This needs no bound, since it's the cushions that make the positions so many. Rules that were
// picked to make the most of them without cushions made about 260,000.
pub fn find_crossing_without_cushions(room: Room, rules: [Rule]) -> List<Step>? {
  claim if result is some(found) { is_crossing(room, found, rules) }

  find_crossing(room, rules + [Rule.limit(:toss, 0)], bound: Size.largest(), detail: :exact)
}

// If the usual search finds no crossing, this tries again with exact positions. That's too slow for
// choosing among many rules, but it misses a way only by giving up, and never one without cushions.
pub fn find_crossing_carefully(room: Room, rules: [Rule]) -> List<Step>? {
  claim if result is some(found) { is_crossing(room, found, rules) }
  claim if result is none {
    find_crossing(room, rules) is none and find_crossing_without_cushions(room, rules) is none
  }

  find_crossing(room, rules)
    else find_crossing_without_cushions(room, rules)
    else find_crossing(room, rules, bound: max_exact_positions, detail: :exact)
}

// The scene that a search sets out from, after these steps. Routes with the same outset have the
// same moves ahead of them.
fn outset(room: Room, route: [Step], rules: [Rule]) -> Scene {
  scene = end_of(room, route)
  Scene { ..scene, past: relevant_past(scene.past, rules) }
}

// Returns a crossing that keeps as many of the route's steps as the search can. It tries taking
// back one step, then two, and so on, until only `fewest` are left.
//
// It can't halve the route, since the search may miss a way from one step and find it from a later
// one. A long route keeps coming back to the same outsets, so each of those is searched only once.
pub fn find_way_back(room: Room, rules: [Rule], route: [Step], fewest: Size) -> List<Step>? {
  claim if result is some(found) {
    is_crossing(room, found, rules) and fewest < route.size and route[..fewest].is_prefix_of(found)
  }

  claim every kept in fewest..route.size {
    (result is some(found) and route[..kept].is_prefix_of(found))
      or find_crossing(room, rules, route[..kept]) is none
  }

  var dead_ends = Set<Scene>()
  for kept in reverse fewest..route.size {
    invariant every tried in dead_ends { explore(rules, tried, max_positions, :rough) is none }
    invariant every later in kept..route.size { dead_ends.has(outset(room, route[..later], rules)) }

    scene = outset(room, route[..kept], rules)
    if dead_ends.has(scene) { continue }
    if find_crossing(room, rules, route[..kept]) is some(found) { return found }
    dead_ends.add(scene)
  }

  none
}

fn explore(rules: [Rule], start: Scene, bound: Size, detail: Detail) -> List<Move>? {
  var nodes = List<Node>(), seen = Set.of([position(start, rules, detail)])
  var scene = start, parent: Size? = none, next = 0
  loop {
    for move in all_moves {
      if move is :toss(color, _) and scene.cushion(color) is not none { continue }
      :made(step) = scene.attempt(move) else continue
      if rules.any(rule => rule.forbids(step)) { continue }
      if step.after.has_arrived() {
        return moves_to(nodes, Node { move, scene: step.after, parent })
      }

      reached = position(step.after, rules, detail)
      if seen.has(reached) { continue }
      if seen.size >= bound { return none }
      seen.add(reached)
      nodes.push(Node { move, scene: step.after, parent })
    }

    scene = (try nodes.get(next)).scene
    parent = next
    next += 1
  }
}

fn moves_to(nodes: [Node], last: Node) -> List<Move> {
  var moves: List<Move> = [last.move], parent = last.parent
  while parent is some(at) {
    moves.push(nodes[at].move)
    parent = nodes[at].parent
  }

  moves.reversed()
}
