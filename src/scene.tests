import /test/playing { moves }
import ./helpers { steps }

fn last_step(script: Str) -> Step { steps(script).last() else panic("no moves") }

fn hitch(script: Str, then: Str) -> Hitch? {
  now = if script.is_empty() { Scene.start(:monday) } else { last_step(script).after }
  if now.attempt(moves(then)[0]) is :blocked(found) { found } else { none }
}

fn at(column: Int, row: Int) -> Spot { Spot { column, row } }

const to_door = ">^^^>>"
const to_basket = ">v>v b>>"

test "he hops along furniture, but not into lava or a wall" {
  expect last_step("^").trick is none and last_step("^").after.boy == at(0, 2)
  expect hitch("^", "^") == :lava and hitch("", "<") == :obstacle(:wall)
}

test "a cushion lands on the next square, and stays there" {
  step = last_step("^ g>")
  expect step.trick == :toss and step.after.underfoot() == :cushion(:green)
  expect last_step("^ g> <>").after.underfoot() == :cushion(:green)
  expect hitch("^ g>", "g>") == :already_tossed
  expect hitch("", "g>") == :in_the_way and hitch("", "g<") == :obstacle(:wall)
}

test "the stool scoots one square, and not onto the rug" {
  step = last_step(">>")
  expect step.trick == :scoot and step.after.stool == at(2, 3) and step.after.boy == at(2, 3)
  expect hitch(">>", ">") == :rug and hitch(">^^^", "<") == :obstacle(:plant)
}

test "the door swings a quarter turn at a time" {
  expect last_step(to_door).after.underfoot() == :door
  expect last_step("{to_door}>").after.boy == at(5, 2) and last_step("{to_door}>").distance() == 2
  expect last_step("{to_door}>>").after.boy == at(7, 0)
  expect last_step("{to_door}>><<").after.door == :left
  expect hitch(to_door, "v") == :hinge and hitch(to_door, "b>") == :in_the_way
}

test "a cushion in the door's path stops it" {
  expect hitch("{to_door} bv g> y> <<^", ">") == :in_the_way

  // This one is where the handle would go.
  expect hitch(">> b> >> g^ v<<<^^^>", ">") == :in_the_way
}

test "the basket slides until it bumps into something" {
  step = last_step("{to_basket}>")
  expect step.trick == :ride and step.after.basket == at(9, 5) and step.distance() == 5
  expect hitch("{to_basket}>", ">") == :obstacle(:cat)
  expect last_step("{to_basket}>^").after.boy == at(9, 2)
}

test "a crossing ends at the stairs" {
  script = "{to_door}>>>v bv g>>"
  expect last_step(script).after.has_arrived() and hitch(script, "<") == :arrived
}

test "he's never in the lava, and no two things share a square" (tried: List<Move>) {
  (room, opening) = each(
    (Room.monday, ""),
    (Room.monday, to_door[..]),
    (Room.monday, to_basket[..]),
    (Room.tuesday, "<<^"),
    (Room.wednesday, "> b^ ^^^<<v"),
    (Room.thursday, "^<^^^<"),
    (Room.friday, "^>>vv"),
  )
  var now = Scene.start(room)
  for move in moves(opening) + tried {
    if now.attempt(move) is :made(step) { now = step.after }
    things = [now.stool, now.basket, now.door.handle(now.room), now.door.panel(now.room)].map(
      spot => spot
    ) + now.cushions.filter_map(spot => spot)
    expect Set.of(things).size == things.size
      and things.all(spot => now.room.tile(spot) is :floor | :rug)
    expect things.has(now.boy) or now.room.tile(now.boy) is :furniture(_)
  }
}

test "in each room he starts in the middle of the sofa, with the props in their places" {
  (room, boy, stool, basket, handle) = each(
    (Room.monday, at(0, 3), at(1, 3), at(4, 5), at(3, 0)),
    (Room.tuesday, at(10, 1), at(9, 2), at(9, 1), at(7, 0)),
    (Room.wednesday, at(1, 6), at(2, 4), at(0, 2), at(5, 0)),
    (Room.thursday, at(9, 6), at(9, 5), at(8, 3), at(7, 0)),
    (Room.friday, at(0, 1), at(2, 5), at(3, 4), at(1, 0)),
  )
  start = Scene.start(room)
  expect (start.boy, start.stool, start.basket, start.door.handle(room))
    == (boy, stool, basket, handle)
  expect start.underfoot() == :furniture(:sofa)
}
