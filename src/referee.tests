// A referee who knows only a rule's words and what a player would see. It never looks at a Rule, a
// step's trick or the scene's memory, so that it can't share their mistakes.
import ./room { Room, Spot }
import ./scene { Scene, Step }

// Whether the rule with these words forbids `step`, after the `earlier` steps of the crossing.
pub fn forbids(words: Str, earlier: [Step], step: Step) -> Bool {
  (room, to) = (step.after.room, step.after.boy)
  match words.words().list()[..] {
    ["No", color, "things", "twice", "running"] => goes_between(step, color, color)
    ["No", second, "things", "right", "after", first] => goes_between(step, first, second)
    ["No", doing, "at", "all"] => did(step, doing)
    ["Only", most, trick, "per", "crossing"] =>
      did(step, trick) and earlier.count(it => did(it, trick)) + 1 > number(most)
    ["No", doing, "upward"] => did(step, doing) and heading(step) == "up"
    ["No", doing, "downward"] => did(step, doing) and heading(step) == "down"
    ["No", doing, "to", "the", side] => did(step, doing) and heading(step) == side
    ["No", doing, "the", "same", "way", "twice", "running"] => did(step, doing)
      and earlier.last() is some(previous)
      and did(previous, doing)
      and heading(previous) == heading(step)
    ["No", doing, "onto", "the", "rug"] => did(step, doing) and room.tile(to) is :rug
    ["No", doing, "to", "a", "square", "by", "a", "wall"] =>
      did(step, doing) and around(to).any(spot => room.tile(spot) == :obstacle(:wall))
    ["No", doing, "to", "a", "square", "by", "the", "cat"] =>
      did(step, doing) and around(to).any(spot => room.tile(spot) == :obstacle(:cat))
    ["No", doing, "once", "you've", done] => did(step, doing) and earlier.any(it => did(it, done))
    ["No", doing, "till", "you", "visit", "the", ..] =>
      did(step, doing) and not earlier.any(it => words.ends_with("the {thing_under(it.after)}"))
    ["No", "rides", "longer", "than", most, "squares"] =>
      did(step, "ride") and squares_moved(step) > number(most)
    else => panic("the referee can't read: {words}")
  }
}

// Whether the rule with these words is a stricter form of the one that was `bought` off.
pub fn is_stricter(words: Str, bought: Str) -> Bool {
  earlier = bought.words().list()
  match (words.words().list()[..], earlier[..]) {
    (["No", doing, "at", "all"], _) =>
      words != bought and earlier.any(word => trick_named(word) == trick_named(doing))
    (["Only", most, trick, ..], ["Only", allowed, limited, ..]) =>
      trick_named(trick) == trick_named(limited) and number(most) < number(allowed)
    (["Only", "1", trick, ..], ["No", doing, "the", "same", "way", "twice", "running"]) =>
      trick_named(trick) == trick_named(doing)
    (["No", "rides", "longer", "than", most, _], ["No", "rides", "longer", "than", allowed, _]) =>
      number(most) < number(allowed)
    else => false
  }
}

fn trick_named(word: Str) -> Str? {
  match word {
    "toss" | "tosses" | "tossing" | "tossed" => "toss"
    "scoot" | "scoots" | "scooting" | "scooted" => "scoot"
    "swing" | "swings" | "swinging" | "swung" => "swing"
    "ride" | "rides" | "riding" | "ridden" => "ride"
    else => none
  }
}

fn number(word: Str) -> Int { word.to_int() else panic("{word} isn't a number") }

// A trick is known by the thing that it moves.
pub fn did(step: Step, word: Str) -> Bool {
  (before, after) = (step.before, step.after)
  match trick_named(word) {
    some("toss") => before.cushions != after.cushions
    some("scoot") => before.stool != after.stool
    some("swing") => before.door != after.door
    some("ride") => before.basket != after.basket
    else => panic("{word} isn't a trick")
  }
}

// A swing changes his row too, but it counts as going left or right.
pub fn heading(step: Step) -> Str {
  (from, to) = (step.before.boy, step.after.boy)
  if to.column != from.column {
    return if to.column > from.column { "right" } else { "left" }
  }

  if to.row > from.row { "down" } else { "up" }
}

pub fn squares_moved(step: Step) -> Int {
  (from, to) = (step.before.boy, step.after.boy)
  (to.column - from.column).abs() + (to.row - from.row).abs()
}

fn around(spot: Spot) -> List<Spot> {
  [-1, 0, 1].flat_map(right => [-1, 0, 1].map(down => Spot {
    column: spot.column + right,
    row: spot.row + down,
  }))
}

fn goes_between(step: Step, first: Str, second: Str) -> Bool {
  (left, reached) = (thing_under(step.before), thing_under(step.after))
  left != reached and color_of(left) == first and color_of(reached) == second
}

pub fn thing_under(now: Scene) -> Str {
  if now.boy == now.stool { return "stool" }
  if now.boy == now.basket { return "basket" }
  if now.boy == now.door.handle(now.room) { return "door" }
  for at, name in ["blue cushion", "green cushion", "yellow cushion"] {
    if now.cushions[at] == now.boy { return name }
  }

  furniture_at(now.room, now.boy.column, now.boy.row)
}

table furniture_at(room: Room, column: Int, row: Int) -> Str {
  :monday    | 0      | 2..=4 => "sofa"
  :monday    | 2      | 0     => "chair"
  :monday    | 2      | 5     => "toy box"
  :monday    | 4..=6  | 3     => "table"
  :monday    | 8      | 0..=1 => "piano"
  :monday    | 8      | 3     => "pouf"
  :monday    | 10     | 2..=3 => "stairs"
  :tuesday   | 10     | 0..=2 => "sofa"
  :tuesday   | 6      | 1     => "chair"
  :tuesday   | 10     | 5     => "toy box"
  :tuesday   | 3      | 1..=3 => "table"
  :tuesday   | 8      | 5..=6 => "piano"
  :tuesday   | 1      | 6     => "pouf"
  :tuesday   | 0      | 1..=2 => "stairs"
  :wednesday | 0..=2  | 6     => "sofa"
  :wednesday | 0      | 4     => "chair"
  :wednesday | 4      | 5     => "toy box"
  :wednesday | 5..=7  | 3     => "table"
  :wednesday | 0..=1  | 1     => "piano"
  :wednesday | 3      | 0     => "pouf"
  :wednesday | 10     | 0..=1 => "stairs"
  :thursday  | 8..=10 | 6     => "sofa"
  :thursday  | 7      | 5     => "chair"
  :thursday  | 6      | 3     => "toy box"
  :thursday  | 2..=4  | 3     => "table"
  :thursday  | 9..=10 | 4     => "piano"
  :thursday  | 7      | 2     => "pouf"
  :thursday  | 0      | 0..=1 => "stairs"
  :friday    | 0      | 0..=2 => "sofa"
  :friday    | 3      | 3     => "chair"
  :friday    | 6      | 0     => "toy box"
  :friday    | 7      | 2..=4 => "table"
  :friday    | 9..=10 | 2     => "piano"
  :friday    | 5      | 2     => "pouf"
  :friday    | 10     | 5..=6 => "stairs"
  _          | _      | _     => "lava"
}

pub fn color_of(thing: Str) -> Str? {
  match thing {
    "sofa" | "piano" | "stool" | "blue cushion" => "blue"
    "chair" | "table" | "basket" | "green cushion" => "green"
    "toy box" | "pouf" | "door" | "yellow cushion" => "yellow"
    "stairs" => none
    else => panic("he can't stand on the {thing}")
  }
}
