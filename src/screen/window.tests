// Windows that are too small for the game, or larger than it.
import system { FakeDisk }
import extra/term_ui as ui
import /test/playing { new_game }
import ./player {
  announcing, full_size, last_crossing, render, screen_of, state_of, too_small, type_in_view,
  winning_keys,
}

with Fs, Disk, FileInfo, FileControl = FakeDisk.new()

test "in a larger window the game is the same size, and centered" {
  var app = new_game()
  large = type_in_view(edit app, "", (100, 30))
  expect large.line(3).starts_with("{" ".repeat(11)}LITTLE SISTER'S LAVA")
  expect large.line(26).trim() == screen_of(app).key_help()
  for row in 0..24 {
    expect large.line(3 + row).trim_end() == "{" ".repeat(10)}{screen_of(app).line(row)}".trim_end()
  }
}

test "a small window asks to be made larger" {
  var app = new_game()
  expect type_in_view(edit app, "", too_small).has("at least 80 by 24")
  expect type_in_view(edit app, "", (1, 1)).frame.rows == 1
}

test "keys don't skip her rule or spend a snack while the window is too small" {
  var app = announcing()
  left = screen_of(app)
  expect left.has("NEW RULE") and left.snacks() == 3
  type_in_view(edit app, "\r s1 l t ?", too_small)
  expect app.game.snacks_left() == 3 and screen_of(app).text() == left.text()
}

// Every kind of key but q.
const other_keys: List<Text> = [
  "\r", " ", "\x1b", "\x7f", "\x1b[C", "h", "j", "k", "l", "1", "2", "g", "u", "r", "s", "t", "?",
  "m", "3", "x", "w",
]

test "whatever he types in a small window, enlarging it shows what he left" (picks: [u8; 6]) {
  set_time_limit(120s)
  var app = last_crossing(), session = ui.Session.new(full_size)

  // He leaves it in mid-crossing, aiming, bargaining, refused, with a hint, in the help, in the
  // list of rooms, or winning.
  keys: Text = each("lj", "k2", "s", "k1k", "t", "?", "m", "m3", winning_keys)
  session.send_keys(keys.replace(" ", ""), uses_alt: false)
  left = render(edit session, edit app, full_size).text()
  before = state_of(app)

  // The first key comes before the small window has been drawn.
  small = each((79, 24), (80, 23), (200, 5), (1, 1))
  for pick in picks {
    if pick % 5 == 0 and not app.game.is_won() { session.send_keys("q") }
    session.send_keys(other_keys[pick % other_keys.size], uses_alt: false)
    render(edit session, edit app, small)
    expect state_of(app) == before and not session.has_quit()
  }

  expect render(edit session, edit app, full_size).text() == left
}

test "a key works as soon as the window is large enough" {
  var app = new_game(), session = ui.Session.new(too_small)
  render(edit session, edit app, too_small)
  large = each((80, 24), (81, 24), (80, 25), (200, 60))
  session.send_keys("l")
  expect render(edit session, edit app, large).has("You're on the stool.")
}

test "a small window shows the question about quitting, which another key only withdraws" {
  var app = announcing()
  left = screen_of(app).text()
  expect type_in_view(edit app, "q", too_small)
    .has("Giving up? Then the animals are MINE. Press q again.")
  expect type_in_view(edit app, "s", too_small).text().trim()
    == "Please make the window at least 80 by 24."
  expect screen_of(app).text() == left
  type_in_view(edit app, "q q", too_small)
  expect app.has_quit
}

test "as much of the question about quitting is shown as fits, even if it was asked before" {
  var app = announcing()
  type_in_view(edit app, "q")
  expect type_in_view(edit app, "", (12, 2)).text().words().list()
    == ["“Giving", "up?", "Then", "the"]
}
