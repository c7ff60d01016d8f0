// The help, and the question about quitting, which cover the game.
import system { FakeDisk }
import /test/playing { door_keys, new_game }
import /src/app { App }
import ./player { announcing, last_crossing, screen_after, screen_of, type_in_view, winning_keys }

with Fs, Disk, FileInfo, FileControl = FakeDisk.new()

test "the game opens on its help, which ? brings back" {
  var app = App.new(1)
  opening = screen_of(app)
  expect opening.has("The floor is lava") and opening.has("Both are free.")
  expect type_in_view(edit app, "l").text() == screen_after("").text()
  expect screen_after("l?").text() == opening.text()
}

test "the help explains rooms and scores" {
  expect screen_after("?").has("one for each weekday") and screen_after("?").has("fewest hints")
}

test "the help explains trading back" {
  expect screen_after("?").has("w        Trade back your latest snack for its rule, once")
  expect screen_after("?").has("Only those bests are saved.")
}

test "q asks first once an animal is safe" {
  var app = new_game()
  expect type_in_view(edit app, "{door_keys} q").speech().contains("Giving up?")
  type_in_view(edit app, "x q")
  expect not app.has_quit
  type_in_view(edit app, "q")
  expect app.has_quit
}

test "q asks first late in a game, but not once it's won" {
  var app = last_crossing()
  type_in_view(edit app, "q")
  expect app.is_asked_to_quit and not app.has_quit
  expect type_in_view(edit app, "x {winning_keys}").has("YOU WIN")
  type_in_view(edit app, "q")
  expect app.has_quit
}

test "the question covers the help, which covers the list, and each is uncovered in turn" {
  var app = announcing()
  game = screen_of(app)
  list = type_in_view(edit app, "m")
  help = type_in_view(edit app, "?")
  question = type_in_view(edit app, "q")
  expect question.speech().contains("Giving up?") and question.room_list() == list.room_list()
  expect question.key_help() == "q quit  any other key to stay"
  for uncovered in [help, list, game] {
    expect type_in_view(edit app, "x").text() == uncovered.text()
  }
}
