// A Session runs the view with no terminal.
import system { FakeDisk }
import /test/playing { by_basket, by_door, door_keys, five_rescues, moves }
import ./app { Mode, Notice, RoomList }
import ./room { Room }
import ./rules { Rule }
import ./scene { Move }

with Fs, Disk, FileInfo, FileControl = FakeDisk.new()

fn screen_of(edit app: App, keys: Str, size: (Int, Int) = (80, 24)) -> Frame {
  var session = ui.Session.new(size)
  session.send_keys(keys.replace(" ", ""), uses_alt: false)
  render(edit session, edit app, size)
}

fn render(edit session: ui.Session, edit app: App, size: (Int, Int) = (80, 24)) -> Frame {
  session.resize(size)
  session.render((edit provider) => with ui.View = edit provider {
    show(edit app, size, :ansi256, "scores")
  })
}

fn started() -> App { App { ..App.new(1), is_reading_help: false } }

fn screen_after(keys: Str) -> Text {
  var app = started()
  screen_of(edit app, keys).text()
}

// The words under the room, on one line.
fn words(screen: Str) -> Text {
  lines = screen.lines()[speech_row..height - 1]
  lines.flat_map(line => line.words().list()).join(" ")
}

test "any seven rules fit beside the room" {
  for rule in rules.catalog(each(Room.all)) {
    expect tui.wrap([Run { text: rule.text() }], width - rules_column - 2).size <= 3
  }
}

test "a small window asks to be made larger" {
  var app = started()
  expect screen_of(edit app, "", (60, 20)).text().contains("at least 80 by 24")
  expect screen_of(edit app, "", (1, 1)).rows == 1
}

test "the game opens on its help, which ? brings back" {
  var app = App.new(1)
  opening = screen_of(edit app, "").text()
  expect opening.contains("The floor is lava") and opening.contains("Both are free.")
  expect screen_of(edit app, "l").text() == screen_after("") and screen_after("l?") == opening
}

test "q asks first late in a game, but not once it's won" {
  var app = last_crossing()
  _ = screen_of(edit app, "q")
  expect app.is_asked_to_quit and not app.has_quit
  expect screen_of(edit app, "x s3 s4 ljlj bl l l k l").text().contains("YOU WIN")
  _ = screen_of(edit app, "q")
  expect app.has_quit
}

test "q asks first once an animal is safe" {
  var app = started()
  expect words(screen_of(edit app, "{door_keys} q").text()).contains("Giving up?")
  _ = screen_of(edit app, "x q")
  expect not app.has_quit
  _ = screen_of(edit app, "q")
  expect app.has_quit
}

// The steps that the room shows, which after a rescue are those of that crossing.
pub fn steps_shown(app: App) -> [Step] { shown_route(app) }

// Whatever is said has to fit between the tally and the line of keys.
pub fn expect_speech_fits(app: App) {
  expect tui.wrap([Run { text: "“{speech(app).text}”" }], board.width - 2).size <= 3
}

test "no keys can break the screen" (picks: List<u8>) {
  var app = after_one_rescue()
  keys = "hjklllbgy0129urstwm?q\r".char_list()
  for pick in picks {
    typed = keys[pick % keys.size]
    app.press(if typed == '\r' { :enter } else { :char(typed) })
    expect draw(app, 0).rows == height
    expect_speech_fits(app)
  }
}

fn after_one_rescue() -> App { pressed(door_keys) }

fn pressed(keys: Str) -> App {
  var app = started()
  for key in keys.replace(" ", "").chars { app.press(:char(key)) }
  app
}

// A rule as it's shown beside the room.
data Listed { number: Int, words: Text, is_lit: Bool }

fn listed_rules(app: App) -> List<Listed> {
  var listed = List<Listed>()
  for runs in draw(app, 0).runs()[2..height - 1] {
    var cells = runs.flat_map(run => run.text.char_list().map(it => (it, run.style.reverse)))
    cells.grow_to(width, (' ', false))
    text = cells[rules_column + 2..].map(cell => "{cell.0}").join("")
    if cells[rules_column].0.to_digit(10) is some(number) {
      listed.push(Listed { number, words: text.trim(), is_lit: cells[rules_column + 2].1 })
    } else if not text.is_blank() and not listed.is_empty() {
      listed[listed.size - 1].words += " {text.trim()}"
    }
  }

  listed
}

// The words under the room, without the rules that are listed beside them.
fn said(app: App) -> Text { words_on(app, speech_row + 1, height - 1) }

// Some steps break three of these at once.
const seven_rules: List<Rule> = [
  :ticket(:swing, :piano),
  :heading(:toss, :up),
  :colors(:blue, :green),
  :keep_out(:toss, :walls),
  :limit(:toss, 1),
  :heading(:scoot, :left),
  :keep_out(:ride, :rug),
]

fn last_crossing() -> App {
  App { game: game.game_with(seven_rules), is_reading_help: false }
}

// What he has won, spent and been forbidden, as the screen shows it.
fn standing(app: App) -> (Text, Text, List<Text>) {
  lines = draw(app, 0).text().lines().map(line => Text(line))
  snacks = lines[status_row].cut_text("Snacks ").1 else panic("no snacks are shown")
  (lines[0], snacks.first_bytes(1), listed_rules(app).map(it => it.words))
}

fn seeded(seed: Int, room: Room = :monday) -> App {
  App { ..App.new(seed, room), is_reading_help: false }
}

const too_small = (60, 20)

// She's announcing "No rides longer than 4 squares".
fn announcing() -> App {
  var app = seeded(19)
  _ = screen_of(edit app, "l l 3l 1j 2l j l k l")
  app
}

test "keys don't skip her rule or spend a snack while the window is too small" {
  var app = announcing()
  left = screen_of(edit app, "").text()
  expect left.contains("NEW RULE") and left.contains("Snacks 3")
  _ = screen_of(edit app, "\r s1 l t ?", too_small)
  expect app.game.snacks_left() == 3 and screen_of(edit app, "").text() == left
}

test "a small window shows the question about quitting, which another key only withdraws" {
  var app = announcing()
  left = screen_of(edit app, "").text()
  expect screen_of(edit app, "q", too_small)
    .text()
    .contains("Giving up? Then the animals are MINE. Press q again.")
  expect screen_of(edit app, "s", too_small).text().trim()
    == "Please make the window at least 80 by 24."
  expect screen_of(edit app, "").text() == left
  _ = screen_of(edit app, "q q", too_small)
  expect app.has_quit
}

// Every kind of key but q.
const other_keys: List<Text> = [
  "\r", " ", "\x1b", "\x7f", "\x1b[C", "h", "j", "k", "l", "1", "2", "g", "u", "r", "s", "t", "?",
  "m", "3", "x", "w",
]

fn state_of(
  app: App,
) -> (Mode, Notice?, RoomList?, Bool, List<Step>, List<Rule>, List<Rule>, Size, Size) {
  now = app.game
  (
    app.mode,
    app.notice,
    app.room_list,
    app.is_reading_help,
    now.route,
    now.rules,
    now.traded,
    now.rescued,
    now.hints,
  )
}

test "whatever he types in a small window, enlarging it shows what he left" (picks: [u8; 6]) {
  set_time_limit(120s)
  var app = last_crossing(), session = ui.Session.new((80, 24))

  // He leaves it in mid-crossing, aiming, bargaining, refused, with a hint, in the help, in the
  // list of rooms, or winning.
  session.send_keys(
    each("lj", "k2", "s", "k1k", "t", "?", "m", "m3", "s3s4ljljblllkl"),
    uses_alt: false,
  )
  left = render(edit session, edit app).text()
  before = state_of(app)

  // The first key comes before the small window has been drawn.
  small = each((79, 24), (80, 23), (200, 5), (1, 1))
  for pick in picks {
    if pick % 5 == 0 and not app.game.is_won() { session.send_keys("q") }
    session.send_keys(other_keys[pick % other_keys.size], uses_alt: false)
    _ = render(edit session, edit app, small)
    expect state_of(app) == before and not session.has_quit()
  }

  expect render(edit session, edit app).text() == left
}

test "a key works as soon as the window is large enough" {
  var app = started(), session = ui.Session.new(too_small)
  _ = render(edit session, edit app, too_small)
  large = each((80, 24), (81, 24), (80, 25), (200, 60))
  session.send_keys("l")
  expect render(edit session, edit app, large).text().contains("You're on the stool.")
}

test "as much of the question about quitting is shown as fits, even if it was asked before" {
  var app = announcing()
  _ = screen_of(edit app, "q")
  expect screen_of(edit app, "", (12, 2)).text().words().list() == ["“Giving", "up?", "Then", "the"]
}

test "the line of keys always fits" {
  for keys in ["", "1", "m", "q", "?", door_keys, "{door_keys}s", "{door_keys}m2"] {
    expect key_help(pressed(keys)).char_count() < width
  }
}

// The words on these rows of the screen, without the rules that are listed beside them.
fn words_on(app: App, first_row: Size, end_row: Size) -> Text {
  lines = draw(app, 0).text().lines().map(line => line.char_list())
  left =
    lines[first_row..end_row].map(line => line.first_items(board.width).map(it => "{it}").join(""))
  left.flat_map(line => line.words().list()).join(" ")
}

test "the help explains rooms and scores, and all of it fits" {
  expect screen_after("?").contains("one for each weekday")
    and screen_after("?").contains("fewest hints")
  expect tui.wrap([Run { text: help }], width - 2).size <= height - 3
}

fn snacks_shown(app: App) -> Text { standing(app).1 }

test "the help explains trading back" {
  expect screen_after("?").contains("w        Trade back your latest snack for its rule, once")
  expect screen_after("?").contains("Only those bests are saved.")
}

fn on_thursday(seed: Int, keys: Str) -> App {
  var app = seeded(seed, :thursday)
  _ = screen_of(edit app, keys)
  app
}

test "every press of a held key counts, and so do the keys behind it" {
  set_time_limit(120s)
  var app = on_thursday(20, "{five_rescues} {"w".repeat(90)}")
  expect app.notice == :no_trade_back(:only_once) and snacks_shown(app) == "3"

  app = on_thursday(1, "k 1h h 2h {"t".repeat(90)}")
  expect said(app).ends_with("Take back 1 step.") and app.game.hints == 90
  expect screen_of(edit app, "u t m").text().contains("YOUR BEST") and app.game.hints == 91
}
