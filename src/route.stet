// A route is the steps of one crossing, from the sofa on.
import ./room { Room }
import ./rules { Rule }
import ./scene { Scene, Step }

pub fn end_of(room: Room, route: [Step]) -> Scene {
  if route.is_empty() { Scene.start(room) } else { route[route.size - 1].after }
}

// Whether the boy could really make these steps, one after another, starting on the sofa.
pub fn is_possible(room: Room, route: [Step]) -> Bool {
  every at in 0..route.size {
    route[at].before == (if at == 0 { Scene.start(room) } else { route[at - 1].after })
      and route[at].before.attempt(route[at].move) == :made(route[at])
  }
}

pub fn obeys(route: [Step], rules: [Rule]) -> Bool {
  route.all(step => rules.all(rule => not rule.forbids(step)))
}

// Whether the route gets him to the stairs, with all of the rules in force.
pub fn is_crossing(room: Room, route: [Step], rules: [Rule]) -> Bool {
  is_possible(room, route) and obeys(route, rules) and end_of(room, route).has_arrived()
}
