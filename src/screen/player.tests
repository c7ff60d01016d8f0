// Plays through the view, with a Session in place of a terminal. The tests of each subject are in
// the files beside this one, and each gives the view a fake disk for its file, "scores".
import extra/term_ui as ui
import /test/playing { by_basket, keys_for, long_ride_keys, moves, new_game, past_the_help }
import /src/app { App, Mode, Notice, RoomList }
import /src/game
import /src/rules { Rule }
import /src/scene { Step }
import /src/view { expect_speech_fits }
import ./reading { Screen }

pub const full_size = (80, 24)
pub const too_small = (60, 20)

// Types the keys into a window of this size, and returns what it then shows.
pub fn type_in_view(edit app: App, keys: Str, size: (Int, Int) = full_size) -> ignorable Screen {
  var session = ui.Session.new(size)
  session.send_keys(keys.replace(" ", ""), uses_alt: false)
  render(edit session, edit app, size)
}

// For a test that keeps one session while the window changes its size.
pub fn render(edit session: ui.Session, edit app: App, size: (Int, Int)) -> ignorable Screen {
  session.resize(size)
  frame = session.render((edit provider) => with ui.View = edit provider {
    view.show(edit app, size, :ansi256, "scores")
  })

  Screen { frame }
}

pub fn screen_of(take app: App) -> Screen { type_in_view(edit app, "") }

// What a new game on Monday shows after these keys.
pub fn screen_after(keys: Str) -> Screen {
  var app = new_game()
  type_in_view(edit app, keys)
}

// Teddy is safe on Monday, and she's announcing `no_long_rides`.
pub fn announcing() -> App {
  var app = new_game(19)
  type_in_view(edit app, long_ride_keys)
  app
}

// Some steps break three of these at once.
const seven_rules: List<Rule> = [
  :ticket(:swing, :piano),
  :heading(:toss, :up),
  :colors(:blue, :green),
  :keep_out(:toss, :walls),
  :limit(:toss, 1),
  :heading(:scoot, :left),
  :keep_out(:ride, :rug),
]

// He's on Monday's sofa with the eighth animal, and she has made those rules.
pub fn last_crossing() -> App { past_the_help(game.game_with(seven_rules)) }

// These win the last crossing by the basket, in 9 steps and with 1 snack left. s3 buys off "No
// green things right after blue", which is in the way, and s4 only spends a second snack.
pub const winning_keys: Text = "s3 s4 {keys_for(moves(by_basket))}"

// He has just won with those keys, and no hints.
pub fn won() -> App {
  var app = last_crossing()
  expect type_in_view(edit app, winning_keys).has("YOU WIN")
  app
}

// Asks for a hint, and does what it says.
pub fn follow_hint(edit app: App) {
  type_in_view(edit app, "t")
  expect_speech_fits(app)
  keys = match app.notice {
    some(:hint(:next(step))) => keys_for([step.move])
    some(:hint(:back_up(count))) => "u".repeat(count)
    else => panic("there was no hint")
  }

  type_in_view(edit app, keys)
  expect_speech_fits(app)
}

// Fetches the next animal, if he hasn't yet, and follows the hints until it's safe.
pub fn rescue_by_hints(edit app: App) {
  if app.mode is :reviewing(_, _) { type_in_view(edit app, "\r") }
  expect_speech_fits(app)
  while app.mode is :crossing { follow_hint(edit app) }
}

// Returns the ending.
pub fn win_by_hints(edit app: App) -> Screen {
  while not app.game.is_won() { rescue_by_hints(edit app) }
  screen_of(app)
}

// Opens the list of rooms, reads it and closes it.
pub fn look_at_list(edit app: App) -> Text {
  list = type_in_view(edit app, "m").room_list()
  type_in_view(edit app, "x")
  list
}

// What a key could change, but for quitting.
pub fn state_of(
  app: App,
) -> (Mode, Notice?, RoomList?, Bool, List<Step>, List<Rule>, List<Rule>, Size, Size) {
  now = app.game
  (
    app.mode,
    app.notice,
    app.room_list,
    app.is_reading_help,
    now.route,
    now.rules,
    now.bought_off,
    now.rescued,
    now.hints.count,
  )
}
