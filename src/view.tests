// A Session runs the view with no terminal.
import system { FakeDisk }
import /test/playing { by_basket, by_door, door_keys, five_rescues, moves }
import ./app { Mode, Notice, RoomList }
import ./room { Room }
import ./rules { Rule }
import ./scene { Move }

with Fs, Disk, FileInfo, FileControl = FakeDisk.new()

fn screen_of(edit app: App, keys: Str, size: (Int, Int) = (80, 24)) -> Frame {
  var session = ui.Session.new(size)
  session.send_keys(keys.replace(" ", ""), uses_alt: false)
  render(edit session, edit app, size)
}

fn render(edit session: ui.Session, edit app: App, size: (Int, Int) = (80, 24)) -> Frame {
  session.resize(size)
  session.render((edit provider) => with ui.View = edit provider {
    show(edit app, size, :ansi256, "scores")
  })
}

fn started() -> App { App { ..App.new(1), is_reading_help: false } }

fn screen_after(keys: Str) -> Text {
  var app = started()
  screen_of(edit app, keys).text()
}

// The words under the room, on one line.
fn words(screen: Str) -> Text {
  lines = screen.lines()[speech_row..height - 1]
  lines.flat_map(line => line.words().list()).join(" ")
}

test "any seven rules fit beside the room" {
  for rule in rules.catalog(each(Room.all)) {
    expect tui.wrap([Run { text: rule.text() }], width - rules_column - 2).size <= 3
  }
}

test "a small window asks to be made larger" {
  var app = started()
  expect screen_of(edit app, "", (60, 20)).text().contains("at least 80 by 24")
  expect screen_of(edit app, "", (1, 1)).rows == 1
}

test "the game opens on its help, which ? brings back" {
  var app = App.new(1)
  opening = screen_of(edit app, "").text()
  expect opening.contains("The floor is lava") and opening.contains("Both are free.")
  expect screen_of(edit app, "l").text() == screen_after("") and screen_after("l?") == opening
}

test "q asks first late in a game, but not once it's won" {
  var app = last_crossing()
  _ = screen_of(edit app, "q")
  expect app.is_asked_to_quit and not app.has_quit
  expect screen_of(edit app, "x s3 s4 ljlj bl l l k l").text().contains("YOU WIN")
  _ = screen_of(edit app, "q")
  expect app.has_quit
}

test "q asks first once an animal is safe" {
  var app = started()
  expect words(screen_of(edit app, "{door_keys} q").text()).contains("Giving up?")
  _ = screen_of(edit app, "x q")
  expect not app.has_quit
  _ = screen_of(edit app, "q")
  expect app.has_quit
}

fn press_move(edit app: App, move: Move) {
  if move is :toss(color, _) { app.press(:char(Char(color.name[0]))) }
  app.press_and_keep_score(
    match move.direction() {
      :left => :left
      :right => :right
      :up => :up
      :down => :down
    },
    "scores",
  )
}

// Does what a hint says, by the keys that a player would press.
fn follow_hint(edit app: App) {
  app.press(:char('t'))
  match app.notice {
    some(:hint(:next(step))) => press_move(edit app, step.move)
    some(:hint(:back_up(count))) => for _ in 0..count { app.press(:char('u')) }
    else => panic("there was no hint")
  }
}

// The steps that the room shows, which after a rescue are those of that crossing.
pub fn steps_shown(app: App) -> [Step] { shown_route(app) }

// Whatever is said has to fit between the tally and the line of keys.
pub fn expect_speech_fits(app: App) {
  expect tui.wrap([Run { text: "“{speech(app).text}”" }], board.width - 2).size <= 3
}

test "a whole game is won from the keyboard, and Enter starts another" {
  var app = App { ..App.new(each(1, 2, 3)), is_reading_help: false }
  while not app.game.is_won() {
    if app.mode is :reviewing(_, _) { app.press(:enter) } else { follow_hint(edit app) }
    expect_speech_fits(app)
  }

  expect said(app)
    .contains("YOU WIN, with {app.game.hints} hints, {app.game.steps()} steps and 3 snacks left.")
  expect screen_of(edit app, "\r").text() == screen_after("")
}

test "no keys can break the screen" (picks: List<u8>) {
  var app = after_one_rescue()
  keys = "hjklllbgy0129urstwm?q\r".char_list()
  for pick in picks {
    typed = keys[pick % keys.size]
    app.press(if typed == '\r' { :enter } else { :char(typed) })
    expect draw(app, 0).rows == height
    expect_speech_fits(app)
  }
}

fn after_one_rescue() -> App { pressed(door_keys) }

fn pressed(keys: Str) -> App {
  var app = started()
  for key in keys.replace(" ", "").chars { app.press(:char(key)) }
  app
}

// A rule as it's shown beside the room.
data Listed { number: Int, words: Text, is_lit: Bool }

fn listed_rules(app: App) -> List<Listed> {
  var listed = List<Listed>()
  for runs in draw(app, 0).runs()[2..height - 1] {
    var cells = runs.flat_map(run => run.text.char_list().map(it => (it, run.style.reverse)))
    cells.grow_to(width, (' ', false))
    text = cells[rules_column + 2..].map(cell => "{cell.0}").join("")
    if cells[rules_column].0.to_digit(10) is some(number) {
      listed.push(Listed { number, words: text.trim(), is_lit: cells[rules_column + 2].1 })
    } else if not text.is_blank() and not listed.is_empty() {
      listed[listed.size - 1].words += " {text.trim()}"
    }
  }

  listed
}

// The words under the room, without the rules that are listed beside them.
fn said(app: App) -> Text { words_on(app, speech_row + 1, height - 1) }

// Some steps break three of these at once.
const seven_rules: List<Rule> = [
  :ticket(:swing, :piano),
  :heading(:toss, :up),
  :colors(:blue, :green),
  :keep_out(:toss, :walls),
  :limit(:toss, 1),
  :heading(:scoot, :left),
  :keep_out(:ride, :rug),
]

fn last_crossing() -> App {
  App { game: game.game_with(seven_rules), is_reading_help: false }
}

// What he has won, spent and been forbidden, as the screen shows it.
fn standing(app: App) -> (Text, Text, List<Text>) {
  lines = draw(app, 0).text().lines().map(line => Text(line))
  snacks = lines[status_row].cut_text("Snacks ").1 else panic("no snacks are shown")
  (lines[0], snacks.first_bytes(1), listed_rules(app).map(it => it.words))
}

test "the ending counts the hints, the steps and the snacks that are left" {
  var app = last_crossing()
  _ = screen_of(edit app, "s3 s4 t l t r ljlj bl l l k l")
  expect said(app)
    == "“Fine, Big Whale is safe. That's all of them. YOU WIN, with 2 hints, 9 steps and 1 snack left. Tomorrow the CEILING is lava.”"
}

fn seeded(seed: Int, room: Room = :monday) -> App {
  App { ..App.new(seed, room), is_reading_help: false }
}

const too_small = (60, 20)

// She's announcing "No rides longer than 4 squares".
fn announcing() -> App {
  var app = seeded(19)
  _ = screen_of(edit app, "l l 3l 1j 2l j l k l")
  app
}

test "keys don't skip her rule or spend a snack while the window is too small" {
  var app = announcing()
  left = screen_of(edit app, "").text()
  expect left.contains("NEW RULE") and left.contains("Snacks 3")
  _ = screen_of(edit app, "\r s1 l t ?", too_small)
  expect app.game.snacks_left() == 3 and screen_of(edit app, "").text() == left
}

test "a small window shows the question about quitting, which another key only withdraws" {
  var app = announcing()
  left = screen_of(edit app, "").text()
  expect screen_of(edit app, "q", too_small)
    .text()
    .contains("Giving up? Then the animals are MINE. Press q again.")
  expect screen_of(edit app, "s", too_small).text().trim()
    == "Please make the window at least 80 by 24."
  expect screen_of(edit app, "").text() == left
  _ = screen_of(edit app, "q q", too_small)
  expect app.has_quit
}

// Every kind of key but q.
const other_keys: List<Text> = [
  "\r", " ", "\x1b", "\x7f", "\x1b[C", "h", "j", "k", "l", "1", "2", "g", "u", "r", "s", "t", "?",
  "m", "3", "x", "w",
]

fn state_of(
  app: App,
) -> (Mode, Notice?, RoomList?, Bool, List<Step>, List<Rule>, List<Rule>, Size, Size) {
  now = app.game
  (
    app.mode,
    app.notice,
    app.room_list,
    app.is_reading_help,
    now.route,
    now.rules,
    now.traded,
    now.rescued,
    now.hints,
  )
}

test "whatever he types in a small window, enlarging it shows what he left" (picks: [u8; 6]) {
  set_time_limit(120s)
  var app = last_crossing(), session = ui.Session.new((80, 24))

  // He leaves it in mid-crossing, aiming, bargaining, refused, with a hint, in the help, in the
  // list of rooms, or winning.
  session.send_keys(
    each("lj", "k2", "s", "k1k", "t", "?", "m", "m3", "s3s4ljljblllkl"),
    uses_alt: false,
  )
  left = render(edit session, edit app).text()
  before = state_of(app)

  // The first key comes before the small window has been drawn.
  small = each((79, 24), (80, 23), (200, 5), (1, 1))
  for pick in picks {
    if pick % 5 == 0 and not app.game.is_won() { session.send_keys("q") }
    session.send_keys(other_keys[pick % other_keys.size], uses_alt: false)
    _ = render(edit session, edit app, small)
    expect state_of(app) == before and not session.has_quit()
  }

  expect render(edit session, edit app).text() == left
}

test "a key works as soon as the window is large enough" {
  var app = started(), session = ui.Session.new(too_small)
  _ = render(edit session, edit app, too_small)
  large = each((80, 24), (81, 24), (80, 25), (200, 60))
  session.send_keys("l")
  expect render(edit session, edit app, large).text().contains("You're on the stool.")
}

test "as much of the question about quitting is shown as fits, even if it was asked before" {
  var app = announcing()
  _ = screen_of(edit app, "q")
  expect screen_of(edit app, "", (12, 2)).text().words().list() == ["“Giving", "up?", "Then", "the"]
}

// What's written on the room's top wall.
fn caption(app: App) -> Text {
  wall = draw(app, 0).text().lines()[1]
  wall.replace("▗", "").replace("▄", "").replace("▖", "").trim()
}

test "each room can be won from the keyboard, and the rematch is in the same room" {
  set_time_limit(120s)
  room = each(Room.all[1..])
  var app = seeded(1, room)
  while not app.game.is_won() {
    if app.mode is :reviewing(_, _) { app.press(:enter) } else { follow_hint(edit app) }
    expect_speech_fits(app)
  }

  expect screen_of(edit app, "\r").text() == draw(seeded(1, room), 0).text()
}

// He has just won Monday, with no hints, in 9 steps and with 1 snack left.
fn won() -> App {
  var app = last_crossing()
  expect screen_of(edit app, "s3 s4 ljlj bl l l k l").text().contains("YOU WIN")
  app
}

test "with an animal safe she asks first, and another number only closes the list" {
  var app = announcing()
  left = screen_of(edit app, "").text()
  _ = screen_of(edit app, "m 3")
  expect said(app) == "“Starting over on Wednesday? Then the animals are MINE. Press 3 again.”"
  expect screen_of(edit app, "4").text() == left
  _ = screen_of(edit app, "m 3 3", too_small)
  expect screen_of(edit app, "").text() == left
}

test "the same number again starts that room from nothing, and then she needn't ask" {
  var app = announcing()
  _ = screen_of(edit app, each("", "s1 t l"))
  expect screen_of(edit app, "m 3 3").text() == draw(seeded(1, :wednesday), 0).text()
  expect caption(app) == "Wednesday, 0 steps" and app.game.hints == 0
  _ = screen_of(edit app, "h m 5")
  expect caption(app) == "Friday, 0 steps"
}

test "after a win, a room's number starts a game there without asking" {
  var app = won()
  (key, day) = each(("1", "Monday"), ("2", "Tuesday"), ("4", "Thursday"))
  _ = screen_of(edit app, "m {key}")
  expect caption(app) == "{day}, 0 steps" and app.game.rescued == 0 and app.mode is :crossing
}

test "any other key closes the list, and leaves the game as it was" {
  var app = each(pressed("lk"), announcing(), won())
  left = screen_of(edit app, "").text()
  expect screen_of(edit app, "m").text().contains("5 Friday")
  if app.game.rescued == 1 { _ = screen_of(edit app, each("", "2")) }
  key = each("\r", "\x1b", "\x7f", "l", "g", "u", "r", "s", "t", "w", "m", "0", "6")
  expect screen_of(edit app, key).text() == left and app.game.hints == 0
}

test "q and ? work in the list, which is then as he left it" {
  var app = announcing()
  list = screen_of(edit app, each("m", "m3")).text()
  expect screen_of(edit app, "?").text().contains("List the rooms")
  expect screen_of(edit app, "3").text() == list
  expect screen_of(edit app, "q").text().contains("Giving up?")
  expect screen_of(edit app, "3").text() == list
  _ = screen_of(edit app, "qq")
  expect app.has_quit
}

test "m only calls off a toss or a bargain" {
  expect screen_after("k2m") == screen_after("k")
  expect screen_after("{door_keys} sm") == screen_after("{door_keys}\r")
}

test "the line of keys always fits" {
  for keys in ["", "1", "m", "q", "?", door_keys, "{door_keys}s", "{door_keys}m2"] {
    expect key_help(pressed(keys)).char_count() < width
  }
}

// The words on these rows of the screen, without the rules that are listed beside them.
fn words_on(app: App, first_row: Size, end_row: Size) -> Text {
  lines = draw(app, 0).text().lines().map(line => line.char_list())
  left =
    lines[first_row..end_row].map(line => line.first_items(board.width).map(it => "{it}").join(""))
  left.flat_map(line => line.words().list()).join(" ")
}

fn standing_shown(app: App) -> Text { words_on(app, status_row + 1, speech_row + 1) }

// Wins Monday in 9 steps and with 1 snack left, after these keys.
fn win_after(edit app: App, keys: Str) {
  (app.game, app.mode) = (last_crossing().game, :crossing)
  _ = screen_of(edit app, "{keys} s3 s4 ljlj bl l l k l")
}

test "the ending says that it's a new best, or what the room's best is" {
  var app = started()
  win_after(edit app, "t")
  expect standing_shown(app) == "That's a new best for Monday!"
  win_after(edit app, each("t", "tt"))
  expect standing_shown(app) == "Room's best: 1 hint, 9 steps and 1 snack left."
  win_after(edit app, "")
  ending = draw(app, 0).text()
  expect standing_shown(app) == "That's a new best for Monday!"

  // Later keys don't enter the same win again, as a tie with itself.
  expect screen_of(edit app, "x l m x ? x").text() == ending
}

test "the list gives each room's best" {
  var app = won()
  _ = screen_of(edit app, "m")
  expect words_on(app, 4, 13)
    == "▶ 1 Monday 0 hints, 9 steps and 1 snack left 2 Tuesday not won yet 3 Wednesday not won yet 4 Thursday not won yet 5 Friday not won yet"
}

test "the help explains rooms and scores, and all of it fits" {
  expect screen_after("?").contains("one for each weekday")
    and screen_after("?").contains("fewest hints")
  expect tui.wrap([Run { text: help }], width - 2).size <= height - 3
}

fn list_shown(edit app: App) -> Text {
  _ = screen_of(edit app, "m")
  list = words_on(app, 4, speech_row)
  _ = screen_of(edit app, "x")
  list
}

test "a best is still there for the next game, and doesn't change her rules" {
  _ = won()
  var app = announcing()
  expect said(app).ends_with("NEW RULE: No rides longer than 4 squares!”")
  expect list_shown(edit app).starts_with("▶ 1 Monday 0 hints, 9 steps and 1 snack left 2 Tuesday")
  win_after(edit app, "t")
  expect standing_shown(app) == "Room's best: 0 hints, 9 steps and 1 snack left."
}

test "a file that doesn't hold scores is left untouched, and the list and the ending say so" {
  contents = each(
    "milk, eggs",
    "",
    "\{}",
    "[]",
    `{"bests":[],"milk":2}`,
    `{"bests":[["monday",{"hints":0,"steps":9,"snacks_left":4}]]}`,
    "x".repeat(200_000),
  )
  Fs.files["scores"] = copy contents.bytes
  var app = started()
  expect list_shown(edit app).ends_with("Friday not won yet Scores aren't being saved.")
  win_after(edit app, "")
  expect standing_shown(app) == "That's a new best for Monday! Scores aren't being saved."
  win_after(edit app, "t")
  expect standing_shown(app)
    == "Room's best: 0 hints, 9 steps and 1 snack left. Scores aren't being saved."
  expect Fs.files.size == 1 and Fs.files.get("scores") == contents.bytes and Fs.changes_tried == 0
}

test "so is a file that can't be read" {
  if each(true, false) {
    Fs.folders["scores"] = true
  } else {
    (Fs.files["scores"], Fs.denied) = ([], ["scores"])
  }

  var app = won()
  expect standing_shown(app).ends_with("Scores aren't being saved.") and Fs.changes_tried == 0
  expect list_shown(edit app).ends_with("Scores aren't being saved.")
}

test "if saving fails, the win stands, and it's saved with the next one" {
  Fs.free_bytes = 0
  var app = won()
  expect standing_shown(app) == "That's a new best for Monday! But it wasn't saved."
  expect list_shown(edit app).contains("Monday 0 hints, 9 steps and 1 snack left (not saved) 2")

  Fs.free_bytes = 1_000_000
  win_after(edit app, "t")
  expect standing_shown(app) == "Room's best: 0 hints, 9 steps and 1 snack left."
  var later = started()
  expect list_shown(edit later).contains("Monday 0 hints, 9 steps and 1 snack left 2")
}

test "nothing but a win writes to the file" {
  var app = last_crossing()
  _ = screen_of(edit app, "s3 s4 ljlj bl l l k m x t ? x m22 m3 qq")
  expect app.has_quit and Fs.files.is_empty() and Fs.changes_tried == 0
}

test "bests that he has deleted stay deleted" {
  var app = won()
  Fs.files.clear()
  expect list_shown(edit app).count("not won yet") == 5
  win_after(edit app, "t")
  expect standing_shown(app) == "That's a new best for Monday!"
}

fn snacks_shown(app: App) -> Text { standing(app).1 }

test "the help explains trading back" {
  expect screen_after("?").contains("w        Trade back your latest snack for its rule, once")
  expect screen_after("?").contains("Only those bests are saved.")
}

fn on_thursday(seed: Int, keys: Str) -> App {
  var app = seeded(seed, :thursday)
  _ = screen_of(edit app, keys)
  app
}

test "every press of a held key counts, and so do the keys behind it" {
  set_time_limit(120s)
  var app = on_thursday(20, "{five_rescues} {"w".repeat(90)}")
  expect app.notice == :no_trade_back(:only_once) and snacks_shown(app) == "3"

  app = on_thursday(1, "k 1h h 2h {"t".repeat(90)}")
  expect said(app).ends_with("Take back 1 step.") and app.game.hints == 90
  expect screen_of(edit app, "u t m").text().contains("YOUR BEST") and app.game.hints == 91
}
