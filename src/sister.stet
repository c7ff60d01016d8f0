// How the sister studies a route, and picks her next rule.
import random { Rng }
import ./room { Room }
import ./route { is_crossing }
import ./rules { Rule }
import ./scene { Perch, Step, Trick }
import ./search

// She stops thinking once she has this many fair rules to choose from.
const shortlist_size = 3

// A new rule, the trick that it's aimed at, and a crossing that shows that it's fair.
pub data Ruling { rule: Rule, target: Trick, way: List<Step> }

// How many squares of lava the route crossed by this trick.
pub fn reliance(route: [Step], trick: Trick) -> Int {
  route.sum(step => if step.trick == trick { step.distance() } else { 0 })
}

// The tricks that the route used, from the most relied on. A tie goes to the one used later.
pub fn favorites(route: [Step]) -> List<Trick> {
  claim every trick: Trick { result.has(trick) == (reliance(route, trick) > 0) }
  claim every at in 0..result.size {
    every later in at..result.size {
      reliance(route, result[at]) >= reliance(route, result[later])
    }
  }

  used = Trick.all.filter(trick => reliance(route, trick) > 0)
  used.sorted_by(trick => {
    last_use = route.find_last_where(step => step.trick == trick) else panic("it wasn't used")
    (-reliance(route, trick), -last_use)
  })
}

table trick_for(perch: Perch?) -> Trick? {
  some(:cushion(_))           => :toss
  some(:stool)                => :scoot
  some(:door)                 => :swing
  some(:basket)               => :ride
  some(:furniture(_)) or none => none
}

// Hopping on or off the stool is part of scooting, and likewise for the other tricks.
fn is_part_of(step: Step, trick: Trick) -> Bool {
  if step.trick is some(used) { return used == trick }
  trick_for(step.before.underfoot()) == trick or trick_for(step.after.underfoot()) == trick
}

pub fn is_against(rule: Rule, trick: Trick, route: [Step]) -> Bool {
  route.any(step => rule.forbids(step) and is_part_of(step, trick))
}

// Whether `way` is a crossing that obeys both this rule and those in force.
pub spec fn is_fair(room: Room, rule: Rule, in_force: [Rule], way: List<Step>) -> Bool {
  is_crossing(room, way, in_force) and every step in way { not rule.forbids(step) }
}

fn quick_way_with(room: Room, rule: Rule, in_force: [Rule]) -> List<Step>? {
  claim if result is some(way) { is_fair(room, rule, in_force, way) }

  search.quick(room, in_force + [rule])
}

// Whether the quick search finds no way across for any of her choices that's against this trick.
pub spec fn cannot_stop(
  room: Room,
  trick: Trick,
  route: [Step],
  in_force: [Rule],
  choices: [Rule],
) -> Bool {
  every rule in choices {
    if is_against(rule, trick, route) { quick_way_with(room, rule, in_force) is none }
  }
}

// Returns one of her choices to add to the rules in force, or none if she's stumped.
pub fn study(
  room: Room,
  route: [Step],
  in_force: [Rule],
  choices: [Rule],
  edit rng: Rng,
) -> Ruling? {
  claim if result is some(ruling) {
    is_against(ruling.rule, ruling.target, route)
      and choices.has(ruling.rule)
      and is_fair(room, ruling.rule, in_force, ruling.way)
  }

  // She passes over a trick that he relied on more only if she can't stop it, and she's stumped
  // only if she can't stop any that he used.
  claim every trick: Trick {
    if reliance(route, trick)
        > (if result is some(ruling) { reliance(route, ruling.target) } else { 0 }) {
      cannot_stop(room, trick, route, in_force, choices)
    }
  }

  targets = favorites(route)
  for at, target in targets {
    invariant every trick in targets[..at] { cannot_stop(room, trick, route, in_force, choices) }

    if ruling_against(room, target, route, in_force, choices, edit rng) is some(ruling) {
      return ruling
    }
  }

  none
}

fn ruling_against(
  room: Room,
  target: Trick,
  route: [Step],
  in_force: [Rule],
  choices: [Rule],
  edit rng: Rng,
) -> Ruling? {
  claim if result is some(ruling) {
    ruling.target == target
      and is_against(ruling.rule, target, route)
      and choices.has(ruling.rule)
      and is_fair(room, ruling.rule, in_force, ruling.way)
  } else {
    cannot_stop(room, target, route, in_force, choices)
  }

  var ideas = choices.filter(rule => is_against(rule, target, route))
  rng.shuffle(edit ideas)
  ideas.sort_by(rule => dullness(rule, in_force))
  (rule, way) = try best_fair_rule(room, ideas, in_force)
  Ruling { rule, target, way }
}

// She'd rather try a new kind of rule. An outright ban comes last, as it leaves the least to play
// with.
fn dullness(rule: Rule, in_force: [Rule]) -> (Bool, Int) {
  (is_ban(rule), in_force.count(other => kind(other) == kind(rule)))
}

fn is_ban(rule: Rule) -> Bool { rule is :limit(_, 0) }

type Kind = colors | amount | direction | place | order | ticket

table kind(rule: Rule) -> Kind {
  :colors(_, _)                   => :colors
  :limit(_, _) or :speed_limit(_) => :amount
  :heading(_, _) or :zigzag(_)    => :direction
  :keep_out(_, _)                 => :place
  :not_after(_, _)                => :order
  :ticket(_, _)                   => :ticket
}

// Shortlists the first few ideas of different kinds that leave a way across. Of those, it returns
// the one whose way is nearest to a length that grows with each rule, so the game gets harder by
// degrees.
fn best_fair_rule(room: Room, ideas: [Rule], in_force: [Rule]) -> (Rule, List<Step>)? {
  claim if result is some((rule, way)) { ideas.has(rule) and is_fair(room, rule, in_force, way) }
  claim if result is none {
    every rule in ideas { quick_way_with(room, rule, in_force) is none }
  }

  var shortlist = List<(Rule, List<Step>)>()
  for at, rule in ideas {
    invariant if shortlist.is_empty() {
      every tried in ideas[..at] { quick_way_with(room, tried, in_force) is none }
    }

    invariant every entry in shortlist {
      ideas.has(entry.0) and is_fair(room, entry.0, in_force, entry.1)
    }

    if shortlist.size == shortlist_size or (is_ban(rule) and not shortlist.is_empty()) { break }
    if shortlist.any(((listed, _)) => kind(listed) == kind(rule)) { continue }
    if quick_way_with(room, rule, in_force) is some(way) { shortlist.push((rule, way)) }
  }

  ideal_steps = 10 + 2 * in_force.size
  shortlist.min_by(((_, way)) => (way.size - ideal_steps).abs())
}
