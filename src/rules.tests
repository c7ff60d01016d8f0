import /test/playing { by_basket, by_door, moves }
import ./helpers { steps, tour }
import ./referee
import ./scene { Move, Scene }

// The numbers, from 1, of the script's steps that the rule forbids.
fn forbidden(rule: Rule, script: Str) -> List<Int> {
  var found = List<Int>()
  for at, step in steps(script) {
    if rule.forbids(step) { found.push(at + 1) }
  }

  found
}

test "no blue things twice running" {
  rule = Rule.colors(:blue, :blue)
  expect rule.text() == "No blue things twice running"
  expect forbidden(rule, ">") == [1] and forbidden(rule, "^ b>") == [2]
  expect forbidden(rule, "^ g> v>") == []
  expect forbidden(rule, "^vv^") == []  // The sofa is all one thing.
}

test "a rule about two colors works one way round" {
  expect forbidden(:colors(:blue, :green), "^ g> <>") == [2, 4]
  expect Rule.colors(:blue, :green).text() == "No green things right after blue"
}

test "a limit allows that many, and no more" {
  expect forbidden(:limit(:scoot, 2), by_door) == [4]
    and forbidden(:limit(:scoot, 3), by_door) == []
  expect forbidden(:limit(:swing, 0), by_door) == [7, 8]
  expect Rule.limit(:toss, 1).text() == "Only 1 toss per crossing"
  expect Rule.limit(:toss, 2).text() == "Only 2 tosses per crossing"
}

test "headings and zigzags" {
  expect forbidden(:heading(:ride, :up), by_basket) == [8]
  expect forbidden(:zigzag(:scoot), by_door) == [3, 4]
    and forbidden(:zigzag(:scoot), by_basket) == []
}

test "a zone counts where the trick ends" {
  expect forbidden(:keep_out(:toss, :rug), by_basket) == [5]
  expect forbidden(:keep_out(:ride, :rug), by_basket) == []
  expect forbidden(:keep_out(:ride, :cat), by_basket) == [7]
  expect forbidden(:keep_out(:scoot, :walls), by_door) == [4]
}

test "orders, tickets and speed limits" {
  expect forbidden(:not_after(:toss, :swing), by_door) == [11, 12]
  expect forbidden(:not_after(:swing, :toss), by_door) == []
  expect forbidden(:ticket(:swing, :chair), by_door) == []
  expect forbidden(:ticket(:swing, :piano), by_door) == [7, 8]
  expect forbidden(:speed_limit(4), by_basket) == [7]
    and forbidden(:speed_limit(5), by_basket) == []
}

test "no two rules are worded alike" {
  expect Set.of(every_wording().map(rule => rule.text())).size == every_wording().size
}

// The step at which the rule first stops each route.
fn stops(rule: Rule, routes: [List<Step>]) -> List<Int?> {
  routes.map(route => route.find_where(step => rule.forbids(step)))
}

// If this fails for two rules that do differ, add an errand that tells them apart.
test "no rule is another in other words" {
  room = each(Room.all)
  routes = tour(room)
  var wordings = Map<List<Int?>, List<Text>>()
  for rule in catalog(room) {
    stopped = stops(rule, routes)
    if stopped.any(at => at is not none) { wordings.get_or_insert(stopped, []).push(rule.text()) }
  }

  expect wordings.values().filter(alike => alike.size > 1) == []
}

test "she leaves a rule out only where it's a limit that she knows, in other words" {
  room = each(Room.all)
  routes = tour(room)
  limits = catalog(room).filter(rule => rule is :limit(_, _)).map(rule => stops(rule, routes))
  for rule in every_wording() {
    expect catalog(room).has(rule) or limits.has(stops(rule, routes))
  }
}

test "on Tuesday, no swinging to the left is a ban in other words, and to the right it isn't" {
  (left, right, ban) =
    (Rule.heading(:swing, :left), Rule.heading(:swing, :right), Rule.limit(:swing, 0))
  expect not left_after(:tuesday, [ban]).has(left) and not left_after(:tuesday, [left]).has(ban)
  expect left_after(:tuesday, [each(left, ban)]).has(right)
}

test "a rule takes back a bargain just when its words are the same, or stricter" {
  for bought in every_wording() {
    expect every_wording().filter(rule => rule.takes_back(bought)) == every_wording()
      .filter(rule => rule == bought or referee.is_stricter(rule.text(), bought.text()))
  }
}

test "every broken rule is reported" {
  rules: List<Rule> = [:limit(:toss, 0), :limit(:ride, 0), :colors(:blue, :blue)]
  expect broken_by(rules, steps("^ b>")[1]) == [0, 2] and broken_by(rules, steps("^")[0]) == []
}

// Judges a step from the rule and the whole route, without the scene's own memory.
fn model_forbids(rule: Rule, earlier: [Step], step: Step) -> Bool {
  (room, from, to) = (step.before.room, step.before.boy, step.after.boy)
  match rule {
    :colors(first, second) => step.trick is none | some(:toss)
      and not (room.tile(from) is :furniture(_) and room.tile(from) == room.tile(to))
      and step.after.perch_at(from)?.color() == first
      and step.after.perch_at(to)?.color() == second
    :limit(trick, most) => step.trick == trick and earlier.count(it => it.trick == trick) + 1 > most
    :heading(trick, direction) => step.trick == trick and step.move.direction() == direction
    :zigzag(trick) => step.trick == trick
      and earlier.last() is some(previous)
      and previous.trick == trick
      and previous.move.direction() == step.move.direction()
    :keep_out(trick, zone) => step.trick == trick and match zone {
      :rug => room.tile(to) is :rug
      :walls => Direction.all.any(way => room.tile(to.next(way)) == :obstacle(:wall))
      :cat => [-1, 0, 1].any(
        right => [-1, 0, 1].any(
          down => room.tile(Spot { column: to.column + right, row: to.row + down })
            == :obstacle(:cat)
        )
      )
    }
    :not_after(trick, other) => step.trick == trick and earlier.any(it => it.trick == other)
    :ticket(trick, booth) =>
      step.trick == trick and earlier.all(it => it.after.underfoot() != :furniture(booth))
    :speed_limit(most) => step.trick == Trick.ride
      and (to.column - from.column).abs() + (to.row - from.row).abs() > most
  }
}

test "every rule agrees with the model, and with its words" (tried: List<Move>) {
  var route = List<Step>(), now = Scene.start(:monday)
  all_rules = catalog(:monday)
  for move in moves(each("", ">^^^>>>", ">^^^>>>>>", ">v>v b>>", by_basket)) + tried {
    :made(step) = now.attempt(move) else continue
    for rule in all_rules {
      expect rule.forbids(step) == model_forbids(rule, route, step)
      expect rule.forbids(step) == referee.forbids(rule.text(), route, step)
    }

    route.push(step)
    now = step.after
  }
}

test "every rule forbids just what its words say, all over each room" {
  room = each(Room.all)
  routes = tour(room)
  var idle = Set<Text>()
  for rule in catalog(room) {
    words = rule.text()
    for route in routes {
      for at, step in route {
        expect rule.forbids(step) == referee.forbids(words, route[..at], step)
      }
    }

    if not routes.any(route => route.any(step => rule.forbids(step))) { idle.add(words) }
  }

  // Every other rule was seen to forbid something.
  expect idle == Set.of(idle_everywhere + idle_in(room))
}

// No step can break these.
const idle_everywhere: List<Text> = [
  "Only 3 tosses per crossing",
  "Only 4 tosses per crossing",
  "Only 5 tosses per crossing",
  "No scooting onto the rug",
  "No swinging upward",
  "No swinging downward",
  "No riding the same way twice running",
]

table idle_in(room: Room) -> List<Text> {
  :monday    => ["No scooting to a square by the cat", "No swinging to a square by the cat"]
  :tuesday   => []
  :wednesday => ["No swinging to a square by the cat"]
  :thursday  => ["No scooting to a square by the cat", "No swinging to a square by the cat", "No swinging onto the rug"]
  :friday    => ["No swinging to a square by the cat", "No swinging onto the rug"]
}
