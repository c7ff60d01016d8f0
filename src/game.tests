import ./helpers { by_basket, by_door, moves, steps }
import ./route { is_crossing }

fn Game.play_all(edit self, script: Str) {
  for move in moves(script) { expect @play(move) == :moved }
}

fn game_with(in_force: List<Rule>) -> Game {
  way = search.find_crossing(in_force) else panic("these rules leave no way")
  Game { rules: in_force, way, rng: random.new(1) }
}

test "a refused step names each rule that it breaks, and changes nothing" {
  var game = game_with([:colors(:blue, :blue), :limit(:ride, 1), :heading(:toss, :up)])
  game.play_all("^")
  expect game.play(:toss(:blue, :right)) is :breaks(_, [0])
  expect game.play(:toss(:green, :up)) is :breaks(_, [2])
  expect game.play(:toss(:blue, :up)) is :breaks(_, [0, 2])
  expect game.play(:go(:up)) == :blocked(:lava)
  expect game.route == steps("^")
}

test "undoing a step gives back its cushion, and its share of a limit" {
  var game = game_with([:limit(:toss, 1)])
  game.play_all("^ b>")
  expect game.play(:toss(:green, :right)) is :breaks(_, [0])
  expect game.undo()
  game.play_all("b^")
  game.restart_crossing()
  expect game.scene() == Scene {} and not game.undo()
}

test "after a rescue the room is put back, and the same route no longer works" {
  var game = Game.new(each(1, 2, 3))
  script = each(by_door, by_basket)
  game.play_all(script)
  :new_rule(rule, _) = game.rescue() else panic("she made no rule")
  expect game.rescued == 1 and game.rules == [rule] and game.scene() == Scene {}
  expect moves(script).map(move => game.play(move)).first_where(it => it != :moved)
    is some(:breaks(_, [0]))
}

test "a whole game can be won, with the rules piling up" {
  var game = Game.new(each(0..4))
  while not game.is_won() {
    (taken, before) = (game.way, game.rules)
    expect is_crossing(taken, before)
    for step in taken { expect game.play(step.move) == :moved }
    match game.rescue() {
      :new_rule(rule, _) =>
        expect game.rules == before + [rule] and taken.any(step => rule.forbids(step))
      :stumped => expect game.rules == before
      :beaten => expect game.rescued == 8
    }
  }

  expect game.rules.size >= 6
}
