import /test/playing { by_basket, by_door, by_table }
import ./helpers { rambles, steps }
import ./referee
import ./route { is_crossing }

fn ruling_on(script: Str, in_force: [Rule], left_out: [Rule], seed: Int) -> Ruling? {
  var rng = random.new(seed)
  study(
    :monday,
    steps(script),
    in_force,
    rules.catalog(:monday).filter(rule => not left_out.has(rule)),
    edit rng,
  )
}

test "reliance is counted in squares of lava" {
  expect Trick.all.map(trick => reliance(steps(by_door), trick)) == [2, 3, 4, 0]
  expect favorites(steps(by_door)) == [:swing, :scoot, :toss]
  expect favorites(steps(by_basket)) == [:ride, :scoot, :toss]
  expect favorites([]) == []
}

test "a tie goes to the trick that was used later" {
  expect favorites(steps(">> b^")) == [:toss, :scoot]
  expect favorites(steps("^ b> v>")) == [:scoot, :toss]
}

test "a rule about colors is against the trick whose prop it's about" {
  expect is_against(:colors(:blue, :blue), :scoot, steps(by_door))
  expect not is_against(:colors(:blue, :blue), :swing, steps(by_door))
}

test "she goes after the favorite trick, with a rule that bites and is fair" {
  (script, favorite) = each((by_door, Trick.swing), (by_basket, Trick.ride), (by_table, Trick.toss))
  ruling = ruling_on(script, [], [], each(0..8)) else panic("she was stumped")
  expect ruling.target == favorite and not is_ban(ruling.rule)
  expect steps(script).any(step => ruling.rule.forbids(step))
  expect is_crossing(:monday, ruling.way, [ruling.rule])
}

test "she moves on to the next trick when no rule against the favorite is left" {
  left_out = rules.catalog(:monday).filter(rule => is_against(rule, :swing, steps(by_door)))
  ruling = ruling_on(by_door, [], left_out, 1) else panic("she was stumped")
  expect ruling.target == :scoot and not left_out.has(ruling.rule)
}

test "she drops a rule that's fair alone, but not with the others" {
  only_idea = Rule.limit(:swing, 0)
  left_out = rules.catalog(:monday).filter(rule => rule != only_idea)
  expect ruling_on(by_door, [], left_out, 1)?.rule == only_idea
  expect ruling_on(by_door, [:limit(:ride, 0), :limit(:toss, 2)], left_out, 1) is none
}

test "different seeds give different rules" {
  expect Set.of([1, 2, 3, 4, 5, 6, 7, 8].map(seed => ruling_on(by_door, [], [], seed)?.rule)).size
    >= 3
}

// Her ruling on `by_door`, if these are her only choices.
fn choice_among(ideas: [Rule], in_force: [Rule], seed: Int) -> Rule? {
  ruling_on(
    by_door,
    in_force,
    rules.catalog(:monday).filter(rule => not ideas.has(rule)),
    seed,
  )?.rule
}

test "she bans a trick outright only if nothing else against it is fair" {
  // The ban would be the newer kind of rule here.
  other = Rule.zigzag(:swing)
  expect choice_among([:limit(:swing, 0), other], [:heading(:toss, :up)], each(0..4)) == other
}

test "she doesn't ban the door in other words while a milder rule is fair" {
  // The door's first swing is always to the right, and onto the rug.
  expect ruling_on(by_door, [], [], each(0..20))?.rule is some(rule)
    and rule is not :heading(:swing, :right) | :keep_out(:swing, :rug)
}

test "she doesn't choose a ban even when it would make the crossing a better length" {
  in_force: List<Rule> = [:limit(:toss, 2)]
  ideas: List<Rule> = [:limit(:ride, 0), :colors(:blue, :green)]
  expect ideas.map(rule => quick_way_with(:monday, rule, in_force)?.size) == [13, 9]
  left_out = rules.catalog(:monday).filter(rule => not ideas.has(rule))
  expect ruling_on(by_basket, in_force, left_out, each(0..4))?.rule == ideas[1]
}

test "she prefers a rule that makes the crossing a little longer to one that leaves it short" {
  in_force: List<Rule> = [:limit(:toss, 2), :limit(:swing, 0)]
  ideas: List<Rule> = [:colors(:blue, :green), :keep_out(:ride, :cat)]
  expect ideas.map(rule => quick_way_with(:monday, rule, in_force)?.size) == [9, 13]
  left_out = rules.catalog(:monday).filter(rule => not ideas.has(rule))
  expect ruling_on(by_basket, in_force, left_out, each(0..4))?.rule == ideas[1]
}

test "she prefers a kind of rule that isn't in force yet" {
  fresh: List<Rule> = [:zigzag(:swing), :colors(:green, :yellow), :limit(:swing, 1)]
  stale: List<Rule> = [:ticket(:swing, :piano), :not_after(:swing, :scoot)]
  in_force: List<Rule> = [:ticket(:ride, :toy_box), :not_after(:scoot, :ride)]
  expect choice_among(fresh + stale, in_force, each(0..8)) is some(rule) and fresh.has(rule)
}

test "a rule about colors is against a toss, or a hop on or off the trick's prop" {
  (script, rule, tricks) = each(
    ("^ g>", Rule.colors(:blue, :green), [Trick.toss][..]),
    ("^ g> <", Rule.colors(:green, :blue), [Trick.toss][..]),
    (">^^^>", Rule.colors(:blue, :green), [Trick.scoot][..]),
    (">^^^>>", Rule.colors(:green, :yellow), [Trick.swing][..]),
    (">v>v b>>", Rule.colors(:blue, :green), [Trick.toss, Trick.ride][..]),
    (">> g>", Rule.colors(:blue, :green), [Trick.toss][..]),
  )
  expect Trick.all.filter(trick => is_against(rule, trick, steps(script))) == tricks
}

test "reliance is one for a toss or a scoot, two for a swing, and a ride's length" {
  for walk in rambles(each(0..3)) {
    for trick in Trick.all {
      expect reliance(walk, trick)
        == walk.filter(step => referee.did(step, trick.name)).sum(step => match trick {
          :toss | :scoot => 1
          :swing => 2
          :ride => referee.squares_moved(step)
        })
    }
  }
}
