// Checks the game's own searches, her choice of trick and the hints, by trying every way across.
import random { Rng }
import /src/game { Game }
import /src/room { Color, Direction, Room }
import /src/route { end_of }
import /src/rules { Rule }
import /src/scene { Move, Past, Scene, Trick }
import /src/search
import /src/sister

// Whether any crossing at all obeys these rules. This has no bound, shares no code with the game's
// searches, and tells scenes apart by where everything is, so it's far too slow to play with.
pub fn can_cross(in_force: [Rule], room: Room = :monday) -> Bool {
  can_go_on(in_force, Scene.start(room))
}

const moves: List<Move> = Direction.all.map(way => Move.go(way))
  + Color.all.flat_map(color => Direction.all.map(way => Move.toss(color, way)))

fn can_go_on(in_force: [Rule], from: Scene) -> Bool {
  var waiting: List<Scene> = [from], seen = Set<Situation>()
  while waiting.pop() is some(now) {
    for move in moves {
      :made(step) = now.attempt(move) else continue
      if in_force.any(rule => rule.forbids(step)) { continue }
      if step.after.has_arrived() { return true }
      reached = situation(step.after, in_force)
      if seen.has(reached) { continue }
      seen.add(reached)
      waiting.push(step.after)
    }
  }

  false
}

// Where everything is, and what each rule in force has to remember.
pub data Situation { things: Scene, memories: List<Int> }

pub fn situation(now: Scene, in_force: [Rule]) -> Situation {
  memories = in_force.map(rule => memory(rule, now.past))
  Situation { things: Scene { ..now, past: Past {} }, memories }
}

fn memory(rule: Rule, past: Past) -> Int {
  match rule {
    :limit(trick, _) => past.uses[Int(trick)]
    :not_after(_, earlier) => min(past.uses[Int(earlier)], 1)
    :ticket(_, booth) => if past.stood_on[Int(booth)] { 1 } else { 0 }
    :zigzag(trick) => if past.last is some((used, way)) and used == trick { Int(way) } else { -1 }
    :colors(_, _) | :heading(_, _) | :keep_out(_, _) | :speed_limit(_) => 0
  }
}

// A trick that she passed over after a rescue, and the rules against it that were fair all the
// same.
pub data Spared { rescue: Int, trick: Trick, fair_rules: List<Rule> }

// Plays a whole game by the routes that the quick search finds.
pub fn spared_tricks(seed: Int, room: Room = :monday) -> List<Spared> {
  var played = Game.new(seed, room), spared = List<Spared>()
  for rescue in 1..game.animals.size {
    before = copy played.rules
    taken = search.quick(room, before) else panic("there's no way across")
    for step in taken { _ = played.play(step.move) }
    target: Trick? = if played.rescue() is :new_rule(_, trick) { trick } else { none }
    for trick in sister.favorites(taken) {
      if trick == target { break }
      ideas = rules.catalog(room).filter(rule => sister.is_against(rule, trick, taken))
      spared.push(Spared {
        rescue,
        trick,
        fair_rules: ideas.filter(rule => can_cross(copy before + [rule], room)),
      })
    }
  }

  spared
}

// Starts the crossing again, and makes up to this many random steps, short of the stairs. Some
// wanderers toss their cushions at once, and some hold on to them, which leaves far more to search.
pub fn wander(edit played: Game, most_steps: Size, edit rng: Rng) {
  played.restart_crossing()
  (steps, tosses_one_in) = (1 + rng.below(most_steps), 2 + rng.below(30))
  for _ in 0..20 * steps {
    way = Direction.all[rng.below(4)]
    color = Color.all[rng.below(3)]
    _ = played.play(if rng.below(tosses_one_in) == 0 { :toss(color, way) } else { :go(way) })
    if played.scene().has_arrived() { _ = played.undo() }
    if played.route.size == steps { return }
  }
}

// Whether he'd have a way on after taking back fewer steps than this. It's enough to try one fewer,
// since a way on from any later step is a way on from that one too.
pub fn is_too_far_back(played: Game, count: Size) -> Bool {
  can_go_on(played.rules, end_of(played.room, played.route[..played.route.size - count + 1]))
}
