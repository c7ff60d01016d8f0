// Checks the game's own search, and her choice of trick, by trying every way across.
import /src/game { Game }
import /src/room { Color, Direction, Room }
import /src/rules { Rule }
import /src/scene { Move, Past, Scene, Trick }
import /src/search
import /src/sister

// Whether any crossing at all obeys these rules. This has no bound, shares no code with the game's
// search, and tells scenes apart by where everything is, so it's far too slow to play with.
pub fn can_cross(in_force: [Rule], room: Room = :monday) -> Bool {
  var moves = Direction.all.map(way => Move.go(way))
  for color in Color.all { moves += Direction.all.map(way => Move.toss(color, way)) }

  var waiting: List<Scene> = [Scene.start(room)], seen = Set<Situation>()
  while waiting.pop() is some(now) {
    for move in moves {
      :made(step) = now.attempt(move) else continue
      if in_force.any(rule => rule.forbids(step)) { continue }
      if step.after.has_arrived() { return true }
      reached = situation(step.after, in_force)
      if seen.has(reached) { continue }
      seen.add(reached)
      waiting.push(step.after)
    }
  }

  false
}

// Where everything is, and what each rule in force has to remember.
pub data Situation { things: Scene, memories: List<Int> }

pub fn situation(now: Scene, in_force: [Rule]) -> Situation {
  memories = in_force.map(rule => memory(rule, now.past))
  Situation { things: Scene { ..now, past: Past {} }, memories }
}

fn memory(rule: Rule, past: Past) -> Int {
  match rule {
    :limit(trick, _) => past.uses[Int(trick)]
    :not_after(_, earlier) => min(past.uses[Int(earlier)], 1)
    :ticket(_, booth) => if past.stood_on[Int(booth)] { 1 } else { 0 }
    :zigzag(trick) => if past.last is some((used, way)) and used == trick { Int(way) } else { -1 }
    :colors(_, _) | :heading(_, _) | :keep_out(_, _) | :speed_limit(_) => 0
  }
}

// A trick that she passed over after a rescue, and the rules against it that were fair all the
// same.
pub data Spared { rescue: Int, trick: Trick, fair_rules: List<Rule> }

// Plays a whole game by the routes that the game's search finds.
pub fn spared_tricks(seed: Int, room: Room = :monday) -> List<Spared> {
  var played = Game.new(seed, room), spared = List<Spared>()
  for rescue in 1..game.animals.size {
    before = copy played.rules
    taken = search.find_crossing(room, before) else panic("there's no way across")
    for step in taken { _ = played.play(step.move) }
    target: Trick? = if played.rescue() is :new_rule(_, trick) { trick } else { none }
    for trick in sister.favorites(taken) {
      if trick == target { break }
      ideas = rules.catalog(room).filter(rule => sister.is_against(rule, trick, taken))
      spared.push(Spared {
        rescue,
        trick,
        fair_rules: ideas.filter(rule => can_cross(copy before + [rule], room)),
      })
    }
  }

  spared
}
