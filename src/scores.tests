fn score(hints: Size, steps: Size, snacks_left: SnacksLeft) -> Score {
  Score { hints, steps, snacks_left }
}

test "fewer hints is better, then fewer steps, then more snacks, and a tie keeps the old best" {
  best = score(2, 130, 1)
  (win, is_better) = each(
    (score(1, 200, 0), true),
    (score(2, 129, 0), true),
    (score(2, 130, 2), true),
    (score(3, 90, 3), false),
    (score(2, 131, 3), false),
    (score(2, 130, 0), false),
    (best, false),
  )
  var bests = Bests.new()
  bests.record(:tuesday, best)
  bests.record(:tuesday, win)
  expect win.beats(best) == is_better and bests.get(:tuesday) == if is_better { win } else { best }
}

test "a win on another day changes only that day's best" {
  var bests = Bests.new()
  bests.record(:tuesday, score(2, 130, 1))
  day = each(Room.monday, Room.wednesday, Room.thursday, Room.friday)
  bests.record(day, score(0, 80, 3))
  expect bests.get(:tuesday) == score(2, 130, 1) and bests.get(day) == score(0, 80, 3)
  expect Room.all.count(room => bests.get(room) is none) == 3
}
