import random
import /test/exhaustive
import ./helpers { rambles, steps }
import ./scene { Perch }
import ./rules

pub fn quick_with_ten_times_the_bound(room: Room, in_force: [Rule]) -> List<Step>? {
  find_crossing(room, in_force, [], 10 * max_rough_positions, :rough)
}

test "each of the three things that move offers a way across" {
  expect quick(:monday, [:limit(:swing, 0)]) is not none
  expect quick(:monday, [:limit(:ride, 0)]) is not none
  expect quick(:monday, [:limit(:scoot, 0)]) is not none
}

test "there's no way across on cushions alone" {
  expect quick(:monday, [:limit(:swing, 0), :limit(:ride, 0), :limit(:scoot, 0)]) is none
}

test "it makes the detour that a ticket needs" {
  found = quick(:monday, [:limit(:swing, 0), :limit(:toss, 2), :ticket(:ride, :chair)])
    else panic("no way")
  expect found.any(step => step.after.underfoot() == :furniture(:chair))
}

test "it carries on from a route that's begun" {
  start = steps(">^^^>>>")
  found = quick(:monday, [], start) else panic("no way")
  expect found[..start.size] == start
}

test "its bound leaves room for a way that takes 24,000 positions to find" {
  expect quick(:monday, [
    :keep_out(:ride, :cat),
    :limit(:toss, 2),
    :ticket(:swing, :toy_box),
    :limit(:ride, 5),
  ]) is not none
}

test "it gives up at its bound" { expect find_crossing(:monday, [], [], 10, :rough) is none }

// The search checks its own answer, and panics if that's wrong.
test "whatever it finds obeys all of the rules together" (picks: [u8; 5]) {
  all_rules = rules.catalog(:monday)
  chosen = picks.map(pick => all_rules[pick % all_rules.size])
  if find_crossing(:monday, chosen, [], 6_000, :rough) is some(found) {
    expect is_crossing(:monday, found, chosen)
  }
}

test "it finds a way that leaves the stool and comes back to it" {
  in_force: List<Rule> = [
    :speed_limit(4),
    :ticket(:toss, :piano),
    :colors(:green, :yellow),
    :ticket(:swing, :toy_box),
    :zigzag(:scoot),
    :heading(:scoot, :left),
  ]
  expect is_crossing(:monday, steps(">v<>v><^<>^<>^>^>^>>>v bv g> >"), in_force)
  expect quick(:monday, in_force) is not none
}

test "it finds a way that depends on where he left the basket" {
  in_force: List<Rule> = [
    :keep_out(:ride, :cat),
    :limit(:toss, 2),
    :zigzag(:swing),
    :colors(:blue, :yellow),
    :colors(:blue, :blue),
    :speed_limit(4),
    :colors(:green, :green),
  ]
  expect exhaustive.can_cross(in_force) and quick(:monday, in_force) is not none
}

test "it tells scenes apart by all that matters, except where he left the cushions" {
  in_force: List<Rule> = each(
    [],
    [:limit(:scoot, 5), :not_after(:toss, :scoot), :ticket(:ride, :toy_box), :zigzag(:swing)],
    [:not_after(:toss, :ride), :limit(:ride, 5), :ticket(:toss, :chair), :zigzag(:scoot)],
    [:not_after(:scoot, :swing), :ticket(:toss, :pouf), :ticket(:toss, :piano), :zigzag(:toss)],
  )
  var first_seen = Map<Position, (exhaustive.Situation, Perch?)>()
  for step in List.filled_by(30, seed => rambles(seed)).join([]).join([]) {
    var found = exhaustive.situation(step.after, in_force)
    for edit cushion in found.things.cushions {
      cushion = cushion.map(_ => step.after.room.places().cat)
    }

    known = (found, step.after.underfoot())
    expect first_seen.get_or_insert(position(step.after, in_force, :rough), known) == known
  }
}

test "the exhaustive search sees a way that depends on just where a cushion lies" {
  expect exhaustive.can_cross([
    :speed_limit(4),
    :ticket(:toss, :chair),
    :colors(:yellow, :blue),
    :not_after(:swing, :scoot),
    :zigzag(:scoot),
    :limit(:scoot, 4),
  ])
  expect not exhaustive.can_cross([:limit(:toss, 0)])
}

test "the careful search finds the ways that the quick one misses" {
  (room, in_force): (Room, List<Rule>) = each(
    (
      :wednesday,
      [:colors(:green, :green), :speed_limit(4), :colors(:green, :yellow), :zigzag(:swing)],
    ),
    (
      :wednesday,
      [:ticket(:ride, :toy_box), :colors(:green, :yellow), :zigzag(:swing), :limit(:ride, 1)],
    ),
    (:friday, [:colors(:green, :yellow), :colors(:green, :blue)]),
  )
  expect quick(room, in_force) is none
  expect careful(room, in_force) is some(found) and is_crossing(room, found, in_force)
}

test "exact positions soon find a way that lies beyond 1,700,000 positions, breadth first" {
  in_force: List<Rule> = [
    :colors(:green, :yellow),
    :ticket(:swing, :piano),
    :speed_limit(5),
    :not_after(:swing, :toss),
    :ticket(:swing, :chair),
  ]
  expect find_crossing(:thursday, in_force, [], max_rough_positions, :exact) is not none
}

test "exact positions find a way just when trying every way does" {
  set_time_limit(120s)
  room = each(Room.all)
  var rng = random.new(1), answers = Set<Bool>()
  for _ in 0..20 {
    // One toss, or two without the stool, keeps trying every way quick.
    var in_force: List<Rule> = if rng.below(2) == 0 {
      [:limit(:toss, 1)]
    } else {
      [:limit(:toss, 2), :limit(:scoot, 0)]
    }

    for _ in 0..rng.below(5) {
      in_force.push(rng.choice(rules.catalog(room)) else panic("no rules"))
    }

    can_cross = exhaustive.can_cross(in_force, room)
    expect (find_crossing(room, in_force, [], max_rough_positions, :exact) is not none) == can_cross
    answers.add(can_cross)
  }

  expect answers.size == 2
}

test "an exact position tells where the cushions lie, and which is which if a rule cares" {
  (in_force, cares): (List<Rule>, Bool) =
    each(([:limit(:toss, 2)], false), ([:colors(:blue, :green)], true))
  [first, elsewhere, swapped] = ["^ b> g^ v<", "^ b^ g> <v", "^ g> b^ v<"].map(
    script => position(end_of(:monday, steps(script)), in_force, :exact)
  )[..] else panic("there are three")
  expect first != elsewhere and (first != swapped) == cares
}

test "the cushionless search finds a way just when trying every such way does" {
  set_time_limit(120s)
  var rng = random.new(1), answers = Set<Bool>()
  for room in Room.all {
    for _ in 0..40 {
      in_force =
        List.filled_by(rng.below(8), _ => rng.choice(rules.catalog(room)) else panic("no rules"))
      can_cross = exhaustive.can_cross(copy in_force + [Rule.limit(:toss, 0)], room)
      expect (cushionless(room, in_force) is not none) == can_cross
      answers.add(can_cross)
    }
  }

  expect answers.size == 2
}
