// The four searches for a way to the stairs, and who uses each.
//
// - `quick` is bounded, and uses rough positions, so it can miss a way. She uses it for each rule
//   that she thinks of. It also finds a new game's first way, and is the first that a hint tries.
// - `cushionless` tries every way that tosses no cushion, with no bound. Only `careful` uses it.
// - `careful` tries those two, and then exact positions, up to a bound. She uses it before she
//   refuses to trade back.
// - `backtracking` works back along his route with exact positions, up to that bound. A hint uses
//   it when the quick search finds no way on.
//
// Whatever they find is replayed against the rules before it's returned.
import ./room { Color, Direction, Room, columns, rows }
import ./route { end_of, is_crossing }
import ./rules { Rule }
import ./scene { Move, Past, Scene, Step }

// The quick search gives up when it has reached this many positions.
const max_rough_positions = 50_000

// The same for the careful and backtracking searches, which take most of a second to get that far.
const max_exact_positions = 600_000

const all_moves: List<Move> = Direction.all.map(way => Move.go(way))
  + Color.all.flat_map(color => Direction.all.map(way => Move.toss(color, way)))

// A move, the scene after it, and the node that it follows, if it isn't the search's first step.
type Node { move: Move, scene: Scene, parent: Size? }

// A rough position leaves out just where the cushions that he left behind are lying. So a search
// may miss a way, but can't invent one. An exact one leaves out nothing that matters, but there are
// far more of them.
type Detail = rough | exact

// Scenes with the same position are explored only once.
//
// Its parts are the digits of two numbers, since hashing them one by one took a third of the time.
type Position { things: Int, past: Int }

fn position(scene: Scene, rules: [Rule], detail: Detail) -> Position {
  var things = Int(scene.door)
  for spot in [scene.boy, scene.stool, scene.basket] {
    things = (things * rows + spot.row) * columns + spot.column
  }

  match detail {
    :rough => for cushion in scene.cushions {
      things = things * 3 + if cushion is none { 0 } else if cushion == scene.boy { 1 } else { 2 }
    }
    :exact => for square in cushion_squares(scene, rules) {
      things = things * (rows * columns + 1) + square
    }
  }

  kept = relevant_past(scene.past, rules)
  var past = if kept.last is some((trick, way)) { 1 + 4 * Int(trick) + Int(way) } else { 0 }
  for uses in kept.uses { past = past * 256 + uses }  // No limit is above 255.
  for has_stood in kept.stood_on {
    past = past * 2 + if has_stood { 1 } else { 0 }
  }

  Position { things, past }
}

// Numbers the square that each cushion lies on from 1, and gives 0 for one that he's carrying.
// Without a rule about colors, it doesn't matter which cushion is which.
fn cushion_squares(scene: Scene, rules: [Rule]) -> [Int; 3] {
  var squares = [0; 3]
  for at, cushion in scene.cushions {
    if cushion is some(spot) { squares[at] = 1 + spot.row * columns + spot.column }
  }

  if not rules.any(rule => rule is :colors(_, _)) { squares.sort() }
  squares
}

// Returns just the part of the past that these rules ask about.
fn relevant_past(past: Past, rules: [Rule]) -> Past {
  var kept = Past {}
  for rule in rules {
    match rule {
      :limit(trick, _) => kept.uses[Int(trick)] = past.uses[Int(trick)]
      :not_after(_, earlier) => if past.uses[Int(earlier)] > 0 and kept.uses[Int(earlier)] == 0 {
        kept.uses[Int(earlier)] = 1
      }
      :ticket(_, booth) => kept.stood_on[Int(booth)] = past.stood_on[Int(booth)]
      :zigzag(trick) => if past.last is some((used, _)) and used == trick { kept.last = past.last }
      :colors(_, _) | :heading(_, _) | :keep_out(_, _) | :speed_limit(_) => {}
    }
  }

  kept
}

// Returns a whole crossing that begins with `start`, or none if it doesn't find one in time.
// `start` has to obey the rules, and not yet be at the stairs.
pub fn quick(room: Room, rules: [Rule], start: [Step] = []) -> List<Step>? {
  claim if result is some(found) {
    is_crossing(room, found, rules) and start.is_prefix_of(found)
  }

  find_crossing(room, rules, start, max_rough_positions, :rough)
}

// With no cushion lying anywhere, a rough position leaves nothing out, and there are few enough to
// need no bound. Rules that were picked to make the most of them made about 260,000.
fn cushionless(room: Room, rules: [Rule]) -> List<Step>? {
  claim if result is some(found) { is_crossing(room, found, rules) }

  find_crossing(room, rules + [Rule.limit(:toss, 0)], [], Size.largest(), :rough)
}

// This is too slow for choosing among many rules, but it misses a way only by giving up, and never
// one without cushions.
pub fn careful(room: Room, rules: [Rule]) -> List<Step>? {
  claim if result is some(found) { is_crossing(room, found, rules) }
  claim if result is none {
    quick(room, rules) is none and cushionless(room, rules) is none
  }

  quick(room, rules)
    else cushionless(room, rules)
    else find_crossing(room, rules, [], max_exact_positions, :exact)
}

data Finding { room: Room, rules: List<Rule>, way: List<Step>? }

// Remembers the latest careful search, since a key that's held repeats faster than that can run.
pub type Memory { latest: Finding? }
  // What's remembered is never out of date.
  claim if @latest is some(finding) { finding.way == careful(finding.room, finding.rules) }

pub fn Memory.new() -> Memory { Memory { latest: none } }

pub fn Memory.careful(edit self, room: Room, rules: [Rule]) -> List<Step>? {
  claim result == careful(room, rules)

  if @latest is some(finding) and finding.room == room and finding.rules == rules {
    return finding.way
  }

  way = careful(room, rules)
  @latest = Finding { room, rules, way }
  way
}

// Returns a crossing that keeps as many of the route's steps as it can, and at least `fewest`. It
// searches with exact positions from the route's end, then from a step earlier, and so on.
//
// A position that led nowhere from a later step leads nowhere from an earlier one. So the tries
// share what they've seen, and one bound, however long the route is. Each may use half of what's
// left of that, so that one vast dead end doesn't hide a way from the steps before it.
pub fn backtracking(room: Room, rules: [Rule], route: [Step], fewest: Size) -> List<Step>? {
  require fewest <= route.size

  claim if result is some(found) {
    is_crossing(room, found, rules) and route[..fewest].is_prefix_of(found)
  }

  // It gives up a step only after searching from there, and finding no way on.
  claim every kept in fewest..route.size + 1 {
    (result is some(found) and route[..kept].is_prefix_of(found))
      or is_searched_in_vain(rules, end_of(room, route[..kept]))
  }

  var seen = Set<Position>()
  for kept in reverse fewest..route.size + 1 {
    invariant every later in kept..route.size + 1 {
      is_searched_in_vain(rules, end_of(room, route[..later]))
    }

    bound = (seen.size + max_exact_positions) / 2
    if explore(rules, end_of(room, route[..kept]), edit seen, bound, :exact) is some(moves) {
      return checked_crossing(room, rules, route[..kept], moves)
    }
  }

  none
}

spec fn is_searched_in_vain(rules: [Rule], scene: Scene) -> Bool {
  any explore(obeyed, start, _, _, detail) returned moves {
    obeyed == rules and start == scene and detail is :exact and moves is none
  }
}

fn find_crossing(
  room: Room,
  rules: [Rule],
  start: [Step],
  bound: Size,
  detail: Detail,
) -> List<Step>? {
  claim if result is some(found) {
    is_crossing(room, found, rules) and start.is_prefix_of(found)
  }

  var seen = Set<Position>()
  moves = try explore(rules, end_of(room, start), edit seen, bound, detail)
  checked_crossing(room, rules, start, moves)
}

fn checked_crossing(room: Room, rules: [Rule], start: [Step], moves: [Move]) -> List<Step> {
  claim is_crossing(room, result, rules) and start.is_prefix_of(result)

  var found = copy start
  for move in moves {
    :made(step) = end_of(room, found).attempt(move) else panic("the search's move can't be made")
    found.push(step)
  }

  if not is_crossing(room, found, rules) { panic("the search's route isn't a legal crossing") }
  found
}

// The nodes that are waiting to be explored. Rough positions are taken in order, breadth first.
//
// Most exact positions differ only in where he left the stool, the basket and the cushions. In
// order, those would use up the bound before a long way was found. So each group of such positions
// has its first turn before any has its second, and so on. The way that's found may not be the
// shortest.
type Waiting {
  by_turn: List<Deque<Size>> = [],
  first_turn: Size = 0,  // No node is waiting for an earlier one.
  turns_given: Map<Position, Size> = Map(),
}

// The same for all scenes that differ only in where he left the stool, the basket and the cushions.
// A rough position already leaves out where the cushions lie. Putting the other two on his own
// square leaves them out as well, since that square is in the position anyway.
fn group_of(scene: Scene, rules: [Rule]) -> Position {
  position(Scene { ..scene, stool: scene.boy, basket: scene.boy }, rules, :rough)
}

fn Waiting.add(edit self, node: Size, scene: Scene, rules: [Rule], detail: Detail) {
  var turn = 0
  if detail is :exact {
    edit given = @turns_given.get_or_insert(group_of(scene, rules), 0)
    turn = replace(edit given, given + 1)
  }

  if turn == @by_turn.size { @by_turn.push(Deque()) }
  @by_turn[turn].push_back(node)
  @first_turn = min(@first_turn, turn)
}

fn Waiting.next(edit self) -> Size? {
  while @first_turn < @by_turn.size {
    if @by_turn[@first_turn].pop_front() is some(node) { return node }
    @first_turn += 1
  }

  none
}

// Passes over the positions in `seen`, and adds those that it reaches, until there are `bound`.
fn explore(
  rules: [Rule],
  start: Scene,
  edit seen: Set<Position>,
  bound: Size,
  detail: Detail,
) -> List<Move>? {
  if not seen.add(position(start, rules, detail)) { return none }

  var nodes = List<Node>(), waiting = Waiting {}
  var scene = start, parent: Size? = none
  loop {
    for move in all_moves {
      if move is :toss(color, _) and scene.cushion(color) is not none { continue }
      :made(step) = scene.attempt(move) else continue
      if rules.any(rule => rule.forbids(step)) { continue }
      if step.after.has_arrived() {
        return moves_to(nodes, Node { move, scene: step.after, parent })
      }

      reached = position(step.after, rules, detail)
      if seen.has(reached) { continue }
      if seen.size >= bound { return none }
      seen.add(reached)
      waiting.add(nodes.size, step.after, rules, detail)
      nodes.push(Node { move, scene: step.after, parent })
    }

    next = try waiting.next()
    (scene, parent) = (nodes[next].scene, next)
  }
}

fn moves_to(nodes: [Node], last: Node) -> List<Move> {
  var moves: List<Move> = [last.move], parent = last.parent
  while parent is some(at) {
    moves.push(nodes[at].move)
    parent = nodes[at].parent
  }

  moves.reversed()
}
