// The animal's hints. They follow a way across of their own, which the sister never looks at.
import ./room { Room }
import ./rules { Rule }
import ./scene { Step }
import ./search

// The step to take next, or how many steps to take back first.
pub type Hint = next(Step) | back_up(Size)

// Where he is when he asks, and the rules in force.
pub data Place { room: Room, rules: List<Rule>, route: List<Step> }

pub type Hints {
  pub readonly count: Size = 0,
  pub readonly way: List<Step>,

  // A key that's held repeats faster than a search can run, so t doesn't search twice in one place.
  pub readonly last_asked_at: Place? = none,
}
  // What's remembered is never out of date: the quick search would find nothing better from there.
  claim if @last_asked_at is some(place) {
    if search.quick(place.room, place.rules, place.route) is some(found) {
      place.route.is_prefix_of(@way) and @way.size <= found.size
    }
  }

pub fn Hints.new(take way: List<Step>) -> Hints { Hints { way } }

// For when a new rule calls for another way.
pub fn Hints.switch_to(edit self, take way: List<Step>) { (@way, @last_asked_at) = (way, none) }

// Whether the hint is this way's next step, or else takes back just the steps that aren't on it.
pub spec fn leads_along(hint: Hint, route: [Step], way: [Step]) -> Bool {
  match hint {
    :next(step) => (route + [step]).is_prefix_of(way)
    :back_up(count) => 1 <= count <= route.size
      and route[..route.size - count].is_prefix_of(way)
      and not route[..route.size - count + 1].is_prefix_of(way)
  }
}

// Whether `way` keeps every step of his that `other` does, and is no longer if that keeps them all.
pub spec fn is_as_good(way: [Step], other: [Step], route: [Step]) -> Bool {
  (every kept in 0..route.size + 1 {
    if route[..kept].is_prefix_of(other) { route[..kept].is_prefix_of(way) }
  }) and if route.is_prefix_of(other) { way.size <= other.size }
}

// Whether `way` is as good as what the quick search finds from this place. If that finds nothing,
// and he has left the earlier way, it has to be as good as what backtracking finds.
pub spec fn is_as_good_as_searching(way: [Step], earlier: [Step], place: Place) -> Bool {
  Place { room, rules, route } = place
  on_way = steps_in_common(route, earlier)
  if search.quick(room, rules, route) is some(found) {
    is_as_good(way, found, route)
  } else if on_way < route.size
      and search.backtracking(room, rules, route, on_way + 1) is some(found) {
    is_as_good(way, found, route)
  } else {
    true
  }
}

// Game.hint claims what this promises.
pub fn Hints.ask(edit self, room: Room, rules: [Rule], route: [Step]) -> Hint {
  @count += 1
  if not @was_last_asked_at(room, rules, route) {
    place = Place { room, rules, route }
    if better_way(@way, place) is some(found) { @way = found }
    @last_asked_at = place
  }

  hint_along(@way, route)
}

// This takes the parts of a place, so that a held t doesn't copy a long route for each press.
fn Hints.was_last_asked_at(self, room: Room, rules: [Rule], route: [Step]) -> Bool {
  @last_asked_at is some(last) and last.room == room and last.rules == rules and last.route == route
}

// A new hint searches afresh, since the way that's kept may have a detour that he has since undone,
// or one for a rule that he has bought off. That way stays unless there's a better one, since the
// searches can miss it, and one hint after another has to lead to the stairs.
fn better_way(way: [Step], place: Place) -> List<Step>? {
  on_way = steps_in_common(place.route, way)
  has_left_it = on_way < place.route.size
  if search.quick(place.room, place.rules, place.route) is some(found) {
    return if has_left_it or found.size < way.size { found } else { none }
  }

  // Only a way that keeps more of his steps is better, and there's none if this one keeps them all.
  if not has_left_it { return none }
  search.backtracking(place.room, place.rules, place.route, fewest: on_way + 1)
}

fn hint_along(way: [Step], route: [Step]) -> Hint {
  on_way = steps_in_common(route, way)
  if on_way == route.size { :next(way[on_way]) } else { :back_up(route.size - on_way) }
}

fn steps_in_common(a: [Step], b: [Step]) -> Size {
  claim result <= a.size and result <= b.size and a[..result] == b[..result]
  claim if result < a.size and result < b.size { a[result] != b[result] }

  var shared = 0
  while shared < a.size and shared < b.size and a[shared] == b[shared] { shared += 1 }
  shared
}
