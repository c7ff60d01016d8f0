// The rules that the sister can make: what each forbids, and how she words it.
import ./room { Color, Direction, Furniture, Room, Spot, columns, rows }
import ./scene { Door, Scene, Step, Trick }

pub type Zone = rug | walls | cat

pub type Rule =
  | colors(Color, Color)       // No going from a thing of the first color to one of the second.
  | limit(Trick, u8)           // The trick may be used only so many times in a crossing.
  | heading(Trick, Direction)  // The trick may not go this way.
  | zigzag(Trick)              // The trick may not go the same way on two steps running.
  | keep_out(Trick, Zone)      // The trick may not end in the zone.
  | not_after(Trick, Trick)    // The first trick may not be used once the second has been.
  | ticket(Trick, Furniture)   // The trick may not be used until he has stood there.
  | speed_limit(u8)            // A ride may cover only so many squares.

fn Zone.has(self, room: Room, spot: Spot) -> Bool {
  cat = room.places().cat
  match self {
    :rug => room.tile(spot) is :rug
    :walls =>
      spot.column == 0 or spot.column == columns - 1 or spot.row == 0 or spot.row == rows - 1
    :cat => (spot.column - cat.column).abs() <= 1 and (spot.row - cat.row).abs() <= 1
  }
}

pub fn Rule.forbids(self, step: Step) -> Bool {
  past = step.before.past
  direction = step.move.direction()
  match self {
    :colors(first, second) => color_change(step) == (first, second)
    :limit(trick, most) => step.trick == trick and past.uses[Int(trick)] >= most
    :heading(trick, banned) => step.trick == trick and direction == banned
    :zigzag(trick) => step.trick == trick and past.last == (trick, direction)
    :keep_out(trick, zone) => step.trick == trick and zone.has(step.after.room, step.after.boy)
    :not_after(trick, earlier) => step.trick == trick and past.uses[Int(earlier)] > 0
    :ticket(trick, booth) => step.trick == trick and not past.stood_on[Int(booth)]
    :speed_limit(most) => step.trick == Trick.ride and step.distance() > most
  }
}

// Staying on one thing, as when he scoots or walks along the sofa, is no change.
fn color_change(step: Step) -> (Color, Color)? {
  left = try step.before.underfoot()
  reached = try step.after.underfoot()
  if left == reached { none } else { (try left.color(), try reached.color()) }
}

// Returns the position of every rule that forbids the step.
pub fn broken_by(rules: [Rule], step: Step) -> List<Size> {
  claim every at in result { at < rules.size and rules[at].forbids(step) }
  claim every at in 0..rules.size {
    if rules[at].forbids(step) { result.has(at) }
  }

  var broken = List<Size>()
  for at, rule in rules {
    if rule.forbids(step) { broken.push(at) }
  }

  broken
}

pub fn Rule.text(self) -> Text {
  match self {
    :colors(first, second) if first == second => "No {first.name} things twice running"
    :colors(first, second) => "No {second.name} things right after {first.name}"
    :limit(trick, 0) => "No {trick.doing} at all"
    :limit(trick, most) => "Only {Int(most).with_noun(trick.name, trick.plural)} per crossing"
    :heading(trick, way) if way is :up | :down => "No {trick.doing} {way.name}ward"
    :heading(trick, way) => "No {trick.doing} to the {way.name}"
    :zigzag(trick) => "No {trick.doing} the same way twice running"
    :keep_out(trick, :rug) => "No {trick.doing} onto the rug"
    :keep_out(trick, :walls) => "No {trick.doing} to a square by a wall"
    :keep_out(trick, :cat) => "No {trick.doing} to a square by the cat"
    :not_after(trick, earlier) => "No {trick.doing} once you've {earlier.done}"
    :ticket(trick, booth) => "No {trick.doing} till you visit the {booth.title}"
    :speed_limit(most) => "No rides longer than {most} squares"
  }
}

// Whether this rule would take back what a snack paid for, if he had bought off `bought`: it's that
// rule again, or a stricter form of it. That goes by their words, and not by the routes they block.
pub fn Rule.takes_back(self, bought: Rule) -> Bool {
  self == bought or match (self, bought) {
    (:limit(trick, 0), _) => bought.names(trick)
    (:limit(trick, most), :limit(limited, allowed)) => trick == limited and most < allowed
    (:limit(trick, 1), :zigzag(repeated)) => trick == repeated
    (:speed_limit(most), :speed_limit(allowed)) => most < allowed
    else => false
  }
}

fn Rule.names(self, trick: Trick) -> Bool {
  match self {
    :colors(_, _) => false
    :limit(named, _)
      | :heading(named, _)
      | :zigzag(named)
      | :keep_out(named, _)
      | :ticket(named, _) => named == trick
    :not_after(later, earlier) => later == trick or earlier == trick
    :speed_limit(_) => trick == :ride
  }
}

// In its room, each of these stops just the same steps as a limit does. She leaves them out, or a
// rule that he bought off could come back in other words, and a ban could pass for a mild rule.
fn limits_in_disguise(room: Room) -> List<Rule> {
  // The first swing can go only one way, and ends in the middle. The second ends by a wall.
  first_way = if Scene.start(room).door is :left { Direction.right } else { Direction.left }
  var disguised: List<Rule> = [:heading(:swing, first_way), :keep_out(:swing, :walls)]
  if room.tile(Door.middle.handle(room)) is :rug { disguised.push(:keep_out(:swing, :rug)) }

  disguised + match room {
    // He can't reach the pouf or the basket without a toss.
    :monday => [Rule.ticket(:toss, :pouf), :not_after(:ride, :toss)]
    // He can't even leave the sofa without one.
    :wednesday => Furniture.all.map(booth => Rule.ticket(:toss, booth))
      + Trick.all.map(trick => Rule.not_after(trick, :toss))
    :tuesday | :thursday | :friday => []
  }
}

// Every rule that she could think of in this room. Many never come up, since nothing breaks them.
pub fn catalog(room: Room) -> List<Rule> {
  disguised = limits_in_disguise(room)
  every_wording().filter(rule => not disguised.has(rule))
}

fn every_wording() -> List<Rule> {
  var rules = List<Rule>()
  for first in Color.all {
    for second in Color.all { rules.push(:colors(first, second)) }
  }

  for trick in Trick.all {
    for most in 0..=5 { rules.push(:limit(trick, u8(most))) }
    for direction in Direction.all { rules.push(:heading(trick, direction)) }
    rules.push(:zigzag(trick))
    for zone in Zone.all { rules.push(:keep_out(trick, zone)) }
    for earlier in Trick.all {
      if earlier != trick { rules.push(:not_after(trick, earlier)) }
    }

    for booth in Furniture.all {
      if booth is not :sofa | :stairs { rules.push(:ticket(trick, booth)) }
    }
  }

  for most in 2..=5 { rules.push(:speed_limit(u8(most))) }
  rules
}

// The rules that she may still make, once he has bought off these.
pub fn left_after(room: Room, bought_off: [Rule]) -> List<Rule> {
  claim every rule: Rule {
    result.has(rule)
      == (catalog(room).has(rule) and not bought_off.any(bought => rule.takes_back(bought)))
  }

  catalog(room).filter(rule => not bought_off.any(bought => rule.takes_back(bought)))
}
