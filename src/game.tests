import /test/exhaustive
import /test/playing { by_basket, by_door, by_table, moves }
import ./helpers { steps }
import ./hints { uncounted }
import ./room { Direction }
import ./route { is_crossing }

fn Game.play_all(edit self, script: Str) {
  for move in moves(script) { expect @play(move) == :moved }
}

pub fn game_with(in_force: List<Rule>, room: Room = :monday) -> Game {
  require in_force.size < animals.size, Set.of(in_force).size == in_force.size

  way = search.quick(room, in_force) else panic("these rules leave no way")
  Game {
    room,
    rules: in_force,
    rescued: in_force.size,
    way,
    hints: Hints.new(way),
    rng: random.new(1),
  }
}

test "a refused step names each rule that it breaks, and changes nothing" {
  var game = game_with([:colors(:blue, :blue), :limit(:ride, 1), :heading(:toss, :up)])
  game.play_all("^")
  expect game.play(:toss(:blue, :right)) is :breaks(_, [0])
  expect game.play(:toss(:green, :up)) is :breaks(_, [2])
  expect game.play(:toss(:blue, :up)) is :breaks(_, [0, 2])
  expect game.play(:go(:up)) == :blocked(:lava)
  expect game.route == steps("^")
}

test "undoing a step gives back its cushion, and its share of a limit" {
  var game = game_with([:limit(:toss, 1)])
  game.play_all("^ b>")
  expect game.play(:toss(:green, :right)) is :breaks(_, [0])
  expect game.undo()
  game.play_all("b^")
  game.restart_crossing()
  expect game.scene() == Scene.start(:monday) and not game.undo()
}

test "after a rescue the room is put back, and the same route no longer works" {
  var game = Game.new(each(1, 2, 3))
  script = each(by_door, by_basket)
  game.play_all(script)
  :new_rule(rule, _) = game.rescue() else panic("she made no rule")
  expect game.rescued == 1 and game.rules == [rule] and game.scene() == Scene.start(:monday)
  expect moves(script).map(move => game.play(move)).first_where(it => it != :moved)
    is some(:breaks(_, [0]))
}

test "a whole game can be won, with the rules piling up" {
  (seed, times_stumped) = each((0, 1), (1, 0), (2, 0), (3, 2), (10, 0))
  var game = Game.new(seed)
  while not game.is_won() {
    (taken, before) = (game.way, game.rules)
    expect is_crossing(:monday, taken, before)
    for step in taken { expect game.play(step.move) == :moved }
    match game.rescue() {
      :new_rule(rule, _) =>
        expect game.rules == before + [rule] and taken.any(step => rule.forbids(step))
      :stumped => expect game.rules == before
      :beaten => expect game.rescued == 8
    }
  }

  expect game.rules.size == 7 - times_stumped
}

test "one rematch after another doesn't open with the same rule each time" {
  var game = Game.new(1), openings = Set<Rule>()
  for _ in 0..6 {
    game = game.rematch(:monday)
    game.play_all(by_door)
    _ = game.rescue()
    openings.extend(game.rules)
  }

  expect openings.size >= 3
}

test "a snack buys off the chosen rule, even in the middle of a crossing" {
  var game = game_with([:limit(:ride, 1), :colors(:blue, :blue), :heading(:toss, :up)])
  game.play_all("^")
  expect game.bargain(1)
  expect game.rules == [:limit(:ride, 1), :heading(:toss, :up)] and game.snacks_left() == 2
  game.play_all("b>")
}

test "there's no bargain without a snack, or without the rule" {
  var game = game_with([:limit(:ride, 2), :limit(:ride, 3), :limit(:ride, 4), :limit(:ride, 5)])
  expect not game.bargain(4) and game.snacks_left() == 3
  for _ in 0..3 { expect game.bargain(0) }
  expect not game.bargain(0) and game.rules == [:limit(:ride, 5)]
}

test "a rule that was bargained away never comes back, even against the same route" {
  var game = Game.new(each(0..6))
  for _ in 0..3 {
    game.play_all(by_door)
    expect game.rescue() is :new_rule(_, :swing) and game.bargain(0)
  }

  expect Set.of(game.bought_off).size == 3
}

test "a hint carries on from where he is, or says how far to back up" {
  var game = Game.new(1)
  game.play_all(">^^^>>>")
  expect game.hint() is :next(step) and step.before == game.scene()

  game = game_with([:limit(:scoot, 1)])
  game.play_all("^ b^ g> y>")
  expect game.count_down() == 2

  // This time his first two steps are on the way that it knows.
  game = game_with([:limit(:toss, 2), :limit(:swing, 0)])
  game.play_all(">> b^ g^")
  expect game.count_down() == 1
}

// Does what the hints say until he's on the stairs, and returns the steps that they suggested.
fn Game.follow_hints(edit self) -> List<Step> {
  var suggested = List<Step>()
  while not @scene().has_arrived() {
    expect @hints.count < 100
    match @hint() {
      :next(step) => {
        expect @play(step.move) == :moved
        suggested.push(step)
      }
      :back_up(count) => for _ in 0..count { expect @undo() }
    }
  }

  suggested
}

test "the hints stop making a detour for a rule once it's bought off" {
  var game = game_with([:limit(:swing, 0), :limit(:toss, 2), :ticket(:ride, :chair)])
  expect game.bargain(2)
  expect game.follow_hints().size == steps(by_basket).size
}

test "a hint that's asked for again in the same place knows of a bargain in between" {
  var game = game_with([:limit(:toss, 2), :limit(:swing, 0)])
  game.play_all(">> b> >>> g> >")
  expect game.hint() is :back_up(_) and game.bargain(0) and game.hint() is :next(_)
}

test "following the hints reaches the stairs, wherever he has wandered" (wandering: List<Move>) {
  var game = game_with([:limit(:scoot, 3), :colors(:green, :yellow)])
  for move in wandering { _ = game.play(move) }
  _ = game.follow_hints()
}

type Deed = go(Direction) | play(Move) | ask_and_undo | ask_and_restart | buy_off_first_rule

test "whatever he did before, the hints never take him round in a circle" (deeds: [Deed; 12]) {
  var game = game_with([:ticket(:ride, :chair), :limit(:scoot, 3)])
  for deed in deeds {
    if game.scene().has_arrived() { break }
    if deed is :ask_and_undo | :ask_and_restart { _ = game.hint() }
    match deed {
      :go(direction) => _ = game.play(:go(direction))
      :play(move) => _ = game.play(move)
      :ask_and_undo => _ = game.undo()
      :ask_and_restart => game.restart_crossing()
      :buy_off_first_rule => _ = game.bargain(0)
    }
  }

  suggested = game.follow_hints()
  visited = suggested.map(step => exhaustive.situation(step.before, game.rules))
  expect Set.of(visited).size == visited.size
}

test "she passes over no trick that the quick search could stop with ten times the bound" {
  set_time_limit(120s)
  var game = Game.new(each(1, 3, 10, 19))
  for _ in 1..animals.size {
    (taken, before) = (game.way, game.rules)
    for step in taken { expect game.play(step.move) == :moved }
    target: Trick? = if game.rescue() is :new_rule(_, trick) { trick } else { none }
    for spared in Trick.all {
      reliance = sister.reliance(taken, spared)
      if reliance == 0 or (target is some(hit) and reliance <= sister.reliance(taken, hit)) {
        continue
      }

      for rule in rules.catalog(:monday).filter(idea => sister.is_against(idea, spared, taken)) {
        expect search.quick_with_ten_times_the_bound(:monday, before + [rule]) is none
      }
    }
  }
}

// The quick search is bounded, so this doesn't hold of every game. slow/passed_over.stet plays
// more.
test "in these games, trying every way across finds no fair rule that she passed over" {
  set_time_limit(120s)
  spared = exhaustive.spared_tricks(each(3, 7, 10, 18, 21, 26))
  expect not spared.is_empty() and spared.all(it => it.fair_rules == [])
}

test "a rule that was bargained away doesn't come back in other words" {
  bans_swinging: List<Rule> = [:limit(:swing, 0), :heading(:swing, :right), :keep_out(:swing, :rug)]
  var game = Game.new(each(50..60))
  for _ in 0..3 {
    game.play_all(by_door)
    expect game.rescue() is :new_rule(_, :swing) and game.bargain(0)
  }

  expect game.bought_off.count(rule => bans_swinging.has(rule)) <= 1
}

// The limits on tossing that she makes after three tosses, in 30 games that go on from this one.
fn toss_limits_after(game: Game) -> Set<Rule> {
  var made = Set<Rule>()
  for seed in 0..30 {
    var next = Game { ..game, rng: random.new(seed) }
    next.play_all(by_table)
    :new_rule(rule, :toss) = next.rescue() else panic("she didn't go after tossing")
    if rule is :limit(_, _) { made.add(rule) }
  }

  made
}

test "after a bargain she may make a looser limit, and a stricter one only in a rematch" {
  (one, two) = (Rule.limit(:toss, 1), Rule.limit(:toss, 2))
  (bought, left) = each((two, Set<Rule>()), (one, Set.of([two])))
  var game = game_with([bought])
  expect game.bargain(0)
  expect toss_limits_after(game) == left
  expect not rules.left_after(:monday, game.bought_off).has(:limit(:toss, 0))
  expect toss_limits_after(game.rematch(:monday)) == Set.of([one, two])
}

test "a stricter rule that's already in force stays, when he buys off the looser one" {
  var game = game_with([:limit(:toss, 2), :limit(:toss, 1)])
  expect game.bargain(0) and game.rules == [:limit(:toss, 1)]
  game.play_all("^ b>")
  expect game.play(:toss(:green, :right)) is :breaks(_, [0])
}

// Takes back steps one at a time, and expects the hints to count down from the first one's number
// until they give a step. Returns that number.
fn Game.count_down(edit self) -> Size {
  :back_up(count) = @hint() else return 0
  for left in reverse 1..count { expect @undo() and @hint() == :back_up(left) }
  expect @undo() and @hint() is :next(_)
  count
}

test "wherever he has rambled, a hint takes back enough steps, and no fewer would do" {
  set_time_limit(120s)
  in_force: List<Rule> = each(
    [],
    [:speed_limit(4)],
    [:limit(:toss, 2), :zigzag(:scoot), :not_after(:swing, :ride)],
    [:ticket(:ride, :chair), :limit(:swing, 2), :colors(:yellow, :blue)],
  )
  var game = game_with(in_force), dead_ends = 0
  for ramble in List.filled_by(4, seed => helpers.rambles(seed)).join([]) {
    game.restart_crossing()
    for step in ramble { _ = game.play(step.move) }
    if not game.scene().has_arrived() and game.count_down() > 0 { dead_ends += 1 }
  }

  expect dead_ends >= 5
}

test "a hint stops at the latest step with a way on, even if the quick search misses it from earlier ones" {
  var game = game_with([:speed_limit(4)])
  game.play_all("^vv^>vv<^^^vvv>v>><^v> y<^v><^v><><^v><^v g<>> b^")
  expect search.quick(:monday, game.rules, game.route[..game.route.size - 5]) is none
  expect game.count_down() == 1
}

// Each search here is a long one, so one for every step would run out of time.
test "a hint comes quickly after a thousand steps at a dead end" {
  var game = game_with([:limit(:toss, 2), :speed_limit(3), :limit(:swing, 2), :limit(:ride, 4)])
  game.play_all(">^^^>> ><" + "<>".repeat(500))
  expect game.hint() == :back_up(1001) and not exhaustive.is_too_far_back(game, 1001)
}

test "in the other rooms too, a hint takes back just enough steps, and then leads across" {
  set_time_limit(120s)
  room = each(Room.all[1..])
  var game = game_with([:limit(:toss, 2), :heading(:ride, :down), :zigzag(:swing)], room)
  var dead_ends = 0
  for ramble in helpers.rambles(0, room) + helpers.rambles(1, room) {
    (game.route, game.hints) = ([], uncounted(game.hints))
    for step in ramble { _ = game.play(step.move) }
    if not game.scene().has_arrived() and game.count_down() > 0 { dead_ends += 1 }
  }

  _ = game.follow_hints()
  expect dead_ends >= 1 and is_crossing(room, game.route, game.rules)
}

// The backtracking search may give up, so this doesn't hold of all wandering. slow/back_up.stet
// tries more.
test "after this wandering, trying every way finds none nearer than where a hint sends him" {
  set_time_limit(120s)
  room = each(Room.all)
  var rng = random.new(1), dead_ends = 0
  rule_sets: List<List<Rule>> = [
    [],
    [:speed_limit(4), :colors(:green, :blue)],
    [:limit(:toss, 2), :heading(:ride, :down), :zigzag(:swing)],
  ]
  for in_force in rule_sets {
    var game = game_with(in_force, room)
    for _ in 0..40 {
      exhaustive.wander(edit game, 24, edit rng)
      :back_up(count) = game.hint() else continue
      expect not exhaustive.is_too_far_back(game, count)
      dead_ends += 1
    }
  }

  expect dead_ends >= 5
}

test "trading back returns the latest snack and its rule, once in a game" {
  (first, second, third) =
    (Rule.limit(:ride, 1), Rule.colors(:blue, :blue), Rule.heading(:toss, :up))
  var game = game_with([first, second, third])
  expect game.trade_back() == :holds_no_snack
  expect game.bargain(2) and game.bargain(0)
  game.play_all("^")
  expect game.trade_back() is none
  expect game.rules == [second, first] and game.bought_off == [third] and game.snacks_left() == 2
  expect game.route == steps("^") and game.hints.count == 0
  expect game.trade_back() == :only_once and game.bought_off == [third]
  expect game.bargain(1) and game.trade_back() == :only_once and game.rules == [second]
}

test "she won't trade back a rule that this crossing has broken, until he takes back those steps" {
  var game = game_with([:limit(:toss, 1)])
  expect game.bargain(0)
  game.play_all("^ b> g^ y^ v")
  for count in [3, 2, 1] {
    expect game.trade_back() == :broken(count) and game.rules.is_empty() and game.snacks_left() == 2
    expect game.undo()
  }

  expect game.trade_back() is none and game.route == steps("^ b>")

  // The toss that he made without the rule counts toward its limit.
  expect game.play(:toss(:green, :up)) is :breaks(_, [0])
}

// He bought off one rule, and she has made these since.
pub fn game_after_buying(bought: Rule, in_force: List<Rule>, room: Room = :monday) -> Game {
  Game { ..game_with(in_force, room), bought_off: [bought], rescued: in_force.size + 1 }
}

test "she won't trade back a rule that would leave no way across, and he keeps his chance" {
  var game = game_after_buying(:limit(:scoot, 0), [:limit(:swing, 0), :limit(:ride, 0)])
  game.play_all(each("", ">^"))  // Taking back that scoot wouldn't help, so she doesn't ask him to.
  expect not exhaustive.can_cross(game.rules + game.bought_off)
  expect game.trade_back() == :no_way and game.rules.size == 2 and game.snacks_left() == 2
  expect game.bargain(0) and game.trade_back() is none
}

test "she trades back when only the careful search finds a way, and the hints then lead along it" {
  var game = game_after_buying(:colors(:green, :blue), [:colors(:green, :yellow)], :friday)
  game.play_all(each("", "^>", "v b> y> g>"))
  expect game.trade_back() is none and search.quick(:friday, game.rules) is none
  _ = game.follow_hints()
  expect is_crossing(:friday, game.route, game.rules)
}

// Whether she says "Only 1 ride" after two rides, in any of ten games that go on from this one.
fn ever_allows_one_ride(game: Game) -> Bool {
  for seed in 0..10 {
    var next = Game { ..game, rng: random.new(seed) }
    next.play_all(by_basket)
    if next.rescue() is :new_rule(:limit(:ride, 1), _) { return true }
  }

  false
}

test "once a rule is traded back, she may make its stricter forms" {
  var game = game_with([:zigzag(:ride)])
  expect game.bargain(0) and not ever_allows_one_ride(game)
  expect game.trade_back() is none and ever_allows_one_ride(game)
}

test "a rule is traded back even if it's stricter than one that stays bought off" {
  var game = game_with([:limit(:toss, 2), :limit(:toss, 1)])
  expect game.bargain(0) and game.bargain(0) and game.trade_back() is none
  expect game.rules == [:limit(:toss, 1)] and game.bought_off == [:limit(:toss, 2)]
}

test "trading back at once leaves her to make the rule that she would have made anyway" {
  var plain = Game.new(each(0..4))
  plain.play_all(by_door)
  _ = plain.rescue()
  var changed_mind = copy plain
  expect changed_mind.bargain(0) and changed_mind.trade_back() is none
  expect changed_mind.follow_hints() == plain.follow_hints()
  expect changed_mind.rescue() == plain.rescue()
}
