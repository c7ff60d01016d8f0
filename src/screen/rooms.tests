// The list of rooms, and starting a new game from there or from the ending.
import system { FakeDisk }
import /test/playing { door_keys, new_game }
import /src/room { Room }
import ./player { announcing, screen_after, screen_of, too_small, type_in_view, win_by_hints, won }

with Fs, Disk, FileInfo, FileControl = FakeDisk.new()

test "a whole game is won from the keyboard, and Enter starts another" {
  var app = new_game(each(1, 2, 3))
  speech = win_by_hints(edit app).speech()
  expect speech.contains(
    "YOU WIN, with {app.game.hints.count} hints, {app.game.steps()} steps and 3 snacks left."
  )
  expect type_in_view(edit app, "\r").text() == screen_after("").text()
}

test "each room can be won from the keyboard, and the rematch is in the same room" {
  set_time_limit(120s)
  room = each(Room.all[1..])
  var app = new_game(1, room)
  _ = win_by_hints(edit app)
  expect type_in_view(edit app, "\r").text() == screen_of(new_game(1, room)).text()
}

test "with an animal safe she asks first, and another number only closes the list" {
  var app = announcing()
  left = screen_of(app).text()
  expect type_in_view(edit app, "m 3").speech()
    == "“Starting over on Wednesday? Then the animals are MINE. Press 3 again.”"
  expect type_in_view(edit app, "4").text() == left
  type_in_view(edit app, "m 3 3", too_small)
  expect screen_of(app).text() == left
}

test "the same number again starts that room from nothing, and then she needn't ask" {
  var app = announcing()
  type_in_view(edit app, each("", "s1 t l"))
  screen = type_in_view(edit app, "m 3 3")
  expect screen.text() == screen_of(new_game(1, :wednesday)).text()
  expect screen.caption() == "Wednesday, 0 steps" and app.game.hints.count == 0
  expect type_in_view(edit app, "h m 5").caption() == "Friday, 0 steps"
}

test "after a win, a room's number starts a game there without asking" {
  var app = won()
  (key, day) = each(("1", "Monday"), ("2", "Tuesday"), ("4", "Thursday"))
  expect type_in_view(edit app, "m {key}").caption() == "{day}, 0 steps"
  expect app.game.rescued == 0 and app.mode is :crossing
}

test "any other key closes the list, and leaves the game as it was" {
  var crossing = new_game()
  type_in_view(edit crossing, "lk")
  var app = each(crossing, announcing(), won())
  left = screen_of(app).text()
  expect type_in_view(edit app, "m").has("5 Friday")
  if app.game.rescued == 1 { type_in_view(edit app, each("", "2")) }
  key = each("\r", "\x1b", "\x7f", "l", "g", "u", "r", "s", "t", "w", "m", "0", "6")
  expect type_in_view(edit app, key).text() == left and app.game.hints.count == 0
}

test "q and ? work in the list, which is then as he left it" {
  var app = announcing()
  list = type_in_view(edit app, each("m", "m3")).text()
  expect type_in_view(edit app, "?").has("List the rooms")
  expect type_in_view(edit app, "3").text() == list
  expect type_in_view(edit app, "q").has("Giving up?")
  expect type_in_view(edit app, "3").text() == list
  type_in_view(edit app, "qq")
  expect app.has_quit
}

test "m only calls off a toss or a bargain" {
  expect screen_after("k2m").text() == screen_after("k").text()
  expect screen_after("{door_keys} sm").text() == screen_after("{door_keys}\r").text()
}
