// Hopping, tossing and taking steps back, and how the screen counts them.
import system { FakeDisk }
import /test/playing { door_keys, long_ride_keys, new_game }
import /src/helpers
import ./player { last_crossing, screen_after, screen_of, type_in_view }
import ./reading { Screen }

with Fs, Disk, FileInfo, FileControl = FakeDisk.new()

test "arrows move him, and the screen says what he's on" {
  expect screen_after("").speech().starts_with("You're on the sofa.")
  expect screen_after("\x1b[C").speech().starts_with("You're on the stool.")
  expect screen_after("kk").speech().starts_with("That's lava!")
}

test "h, j, k and l do what the arrows do" {
  (letter, arrow) = each(("h", "\x1b[D"), ("j", "\x1b[B"), ("k", "\x1b[A"), ("l", "\x1b[C"))
  before = each("l", "l2")
  expect screen_after("{before}{letter}").text() == screen_after("{before}{arrow}").text()
    and screen_after("{before}{letter}").text() != screen_after("l").text()
}

test "the door and the basket say how they move" {
  expect screen_after("l k k k l l").speech()
    == "You're hanging from the door. It swings left and right, between the (·) marks."
  expect screen_after("l j l j 1l l l").speech()
    == "You're in the laundry basket. It slides until it bumps into something."
}

test "a move that can't be made says why, and isn't counted" {
  (keys, reason, steps) = each(
    ("l l l", "The stool's legs catch on the rug.", 2),
    ("l k k k h", "The plant is in the way.", 4),
    ("l k k k l l j", "The door doesn't swing that way.", 6),
    ("l j l j 1l l l l", "The cat opens one eye. Better not.", 7),
    ("1l", "Something's in the way.", 0),
  )
  screen = screen_after(keys)
  expect screen.speech() == reason and screen.caption() == "Monday, {steps} steps"
}

test "the cushion that he has picked is marked, and those that he has tossed are struck out" {
  expect screen_after("k2").has("Cushions   1 blue  ▶ 2 green    3 yellow")
  expect screen_after("k2l").tossed_cushions() == [" 2 green "]
}

test "a cushion is picked, and then tossed or kept" {
  expect screen_after("k2").speech().starts_with("Toss the green cushion which way?")
  expect screen_after("k2l").speech() == "You're wobbling on the green cushion."
  expect screen_after("k23l").speech() == "You're wobbling on the yellow cushion."
  expect screen_after("k22l").speech().starts_with("That's lava!")
  expect screen_after("k2l2").speech().starts_with("You've already tossed that cushion.")
}

test "Backspace puts a cushion down, and only then takes back a step" {
  var app = new_game()
  expect type_in_view(edit app, "l 2").key_help() == "←↑↓→ toss it  Esc keep it"
  for (place, steps) in [("stool", "1 step"), ("sofa", "0 steps")] {
    screen = type_in_view(edit app, "\x7f")
    expect screen.speech().starts_with("You're on the {place}.")
    expect screen.caption() == "Monday, {steps}"
  }
}

test "u takes back a step, and r the whole crossing" {
  expect screen_after("llu").text() == screen_after("l").text()
  expect screen_after("llr").text() == screen_after("").text()
}

// What he has won, spent and been forbidden.
fn progress(screen: Screen) -> (Text, Int, List<Text>) {
  (screen.line(0), screen.snacks(), screen.rules().map(it => it.words))
}

test "undo, restart, a hint, the help and a change of mind leave the rest of the game alone" {
  var app = last_crossing()
  before = progress(type_in_view(edit app, "s3 ljl t"))
  expect before.0.contains("●●●●●●●○  Carrying Big Whale") and before.1 == 2

  (keys, left, hints) = each(
    ("u", ">v", 1),
    ("\x7f", ">v", 1),
    ("uuuuu", "", 1),
    ("r", "", 1),
    ("tt", ">v>", 3),
    ("?r", ">v>", 1),
    ("qu", ">v>", 1),
    ("br", ">v>", 1),
    ("s7", ">v>", 1),
    ("su", ">v>", 1),
  )
  expect progress(type_in_view(edit app, keys)) == before and app.mode is :crossing
  expect app.game.route == helpers.steps(left) and app.game.hints.count == hints
}

test "the screen counts the steps of the finished crossings, and of the one in progress" {
  var app = new_game(19)
  expect screen_of(app).caption() == "Monday, 0 steps"
  expect type_in_view(edit app, long_ride_keys).caption() == "Monday, 9 steps"
  screen = type_in_view(edit app, "s1 l l u h h")
  expect screen.caption() == "Monday, 11 steps" and screen.speech() == "The wall is in the way."
  expect type_in_view(edit app, "r").caption() == "Monday, 9 steps"
  expect type_in_view(edit app, door_keys).caption() == "Monday, 22 steps"
}

test "a refused step, a hint and a bargain aren't steps" {
  var app = last_crossing()
  type_in_view(edit app, "k 1k")
  expect app.notice is some(:refused(_, _))
  expect type_in_view(edit app, "t s1").caption() == "Monday, 1 step"
}
