// A Session runs the view with no terminal.
import ./helpers
import ./rules

// These scripts use the keys h, j, k and l, and b, g and y.
const by_door = "lkkklllll j bj gl l"

fn screen_of(edit app: App, keys: Str, size: (Int, Int) = (80, 24)) -> Frame {
  var session = ui.Session.new(size)
  session.send_keys(keys.replace(" ", ""), uses_alt: false)
  session.render((edit provider) => with ui.View = edit provider { show(edit app) })
}

fn started() -> App { App { ..App.new(1), is_reading_help: false } }

fn screen_after(keys: Str) -> Text {
  var app = started()
  screen_of(edit app, keys).text()
}

// The words under the room, on one line.
fn words(screen: Str) -> Text {
  lines = screen.lines()[speech_row..height - 1]
  lines.flat_map(line => line.words().list()).join(" ")
}

test "arrows move him, and the screen says what he's on" {
  expect words(screen_after("")).starts_with("You're on the sofa.")
  expect words(screen_after("\x1b[C")).starts_with("You're on the stool.")
  expect words(screen_after("kk")).starts_with("That's lava!")
}

test "a cushion is picked, and then tossed or kept" {
  expect words(screen_after("k2")).starts_with("Toss the green cushion which way?")
  expect words(screen_after("k2l")) == "You're wobbling on the green cushion."
  expect words(screen_after("k23l")) == "You're wobbling on the yellow cushion."
  expect words(screen_after("k22l")).starts_with("That's lava!")
  expect words(screen_after("k2l2")).starts_with("You've already tossed that cushion.")
}

test "u takes back a step, and r the whole crossing" {
  expect screen_after("llu") == screen_after("l") and screen_after("llr") == screen_after("")
}

test "the tally marks the trick that he's relying on" {
  expect screen_after("lkk").contains("toss 0  [scoot 2]  swing 0")
}

test "after a rescue she announces a rule, shows what it forbids, and waits for Enter" {
  var app = started()
  screen = screen_of(edit app, "{by_door} lll").text()
  expect words(screen)
    == "“Fine, Teddy is safe. But you're not a monkey. NEW RULE: {app.game.rules[0].text()}!”"
  expect screen.contains("NO!") and screen.contains("●○○○○○○○")
  expect screen_of(edit app, "\r").text().contains("Carrying Bunny")
}

test "a refused step is answered with its rule, which is lit up in the list" {
  var app = started()
  _ = screen_of(edit app, "{by_door}\r")
  for key in by_door.replace(" ", "").chars {
    if app.notice is none { app.press(:char(key)) }
  }

  frame = screen_of(edit app, "")
  rule = app.game.rules[0].text()
  expect words(frame.text()) == "“Nuh-uh! Rule 1: {rule}!”"
  expect ui.highlighted_text(frame).contains(rule.first_bytes(10))
}

test "s and a rule's number trade a snack for it" {
  expect words(screen_after("s")) == "“I haven't even made any rules. Yet.”"
  expect words(screen_after("{by_door}\r s")).starts_with("“Give me your cheese stick")
  screen = screen_after("{by_door}\r s1")
  expect words(screen).contains("Deal.")
    and screen.contains("Snacks 2")
    and screen.contains("None.")
  expect words(screen_after("{by_door}\r s1".repeat(3) + "s")) == "“No snack, no deal.”"
}

test "any other key keeps the snack" {
  expect screen_after("{by_door}\r s{each("0", "2", "l", "\x1b")}") == screen_after("{by_door}\r")
}

test "t asks the animal for a hint" {
  expect words(screen_after("t")) == "Teddy whispers: hop right. (→)"
  expect words(screen_after("ljljt")) == "Teddy whispers: toss the blue cushion right. (1 then →)"
  expect words(screen_after("k bk gl yl t")).ends_with("Take back 4 steps.")
}

test "any seven rules fit beside the room" {
  for rule in rules.catalog() {
    expect tui.wrap([Run { text: rule.text() }], width - rules_column - 2).size <= 3
  }
}

test "a small window asks to be made larger" {
  var app = started()
  expect screen_of(edit app, "", (60, 20)).text().contains("at least 80 by 24")
  expect screen_of(edit app, "", (1, 1)).rows == 1
}

test "the game opens on its help, which ? brings back" {
  var app = App.new(1)
  opening = screen_of(edit app, "").text()
  expect opening.contains("The floor is lava") and opening.contains("Both are free.")
  expect screen_of(edit app, "l").text() == screen_after("") and screen_after("l?") == opening
}

test "q asks first once an animal is safe" {
  var app = started()
  expect words(screen_of(edit app, "{by_door} q").text()).contains("Giving up?")
  _ = screen_of(edit app, "x q")
  expect not app.has_quit
  _ = screen_of(edit app, "q")
  expect app.has_quit
}

// Does what a hint says, by the keys that a player would press.
fn follow_hint(edit app: App) {
  app.press(:char('t'))
  match app.notice {
    some(:hint(:next(step))) => {
      if step.move is :toss(color, _) { app.press(:char(Char(color.name[0]))) }
      app.press(match step.move.direction() {
        :left => :left
        :right => :right
        :up => :up
        :down => :down
      })
    }
    some(:hint(:back_up(count))) => for _ in 0..count { app.press(:char('u')) }
    else => panic("there was no hint")
  }
}

// Whatever is said has to fit between the tally and the line of keys.
fn expect_speech_fits(app: App) {
  expect tui.wrap([Run { text: "“{speech(app).text}”" }], board.width - 2).size <= 3
}

test "a whole game is won from the keyboard, and Enter starts another" {
  var app = App { ..App.new(each(1, 2, 3)), is_reading_help: false }
  while not app.game.is_won() {
    if app.mode is :reviewing(_, _) { app.press(:enter) } else { follow_hint(edit app) }
    expect_speech_fits(app)
  }

  expect words(screen_of(edit app, "").text()).contains("YOU WIN, with 3 snacks left")
  expect screen_of(edit app, "\r").text() == screen_after("")
}

test "no keys can break the screen" (picks: List<u8>) {
  var app = after_one_rescue
  keys = "hjklllbgy0129urst?q\r".char_list()
  for pick in picks {
    typed = keys[pick % keys.size]
    app.press(if typed == '\r' { :enter } else { :char(typed) })
    expect draw(app, 0).rows == height
    expect_speech_fits(app)
  }
}

const after_one_rescue = pressed(by_door)

fn pressed(keys: Str) -> App {
  var app = started()
  for key in keys.replace(" ", "").chars { app.press(:char(key)) }
  app
}

test "she owns up when she can't stop his favorite trick, or can't think of a rule at all" {
  var app = after_one_rescue
  :reviewing(taken, _) = after_one_rescue.mode else panic("there was no rescue")
  app.mode = :reviewing(taken, :new_rule(:limit(:scoot, 2), :scoot))
  expect speech(app).text.contains("I can't think how to stop the swinging, but I saw you scooting")
  expect_speech_fits(app)
  app.mode = :reviewing(taken, :stumped)
  expect speech(app).text.ends_with("I can't think of a fair one.")
}

test "a step that breaks several rules is answered with all of them" {
  var app = after_one_rescue
  for _ in 0..2 {
    app.mode = :crossing
    while app.mode is :crossing { follow_hint(edit app) }
  }

  app.notice = :refused(helpers.steps(">")[0], [0, 2])
  expect speech(app).text == "Nuh-uh! Rule 1: {app.game.rules[0].text()}! And rule 3!"
  expect [0, 1, 2].map(at => is_lit(app, at)) == [true, false, true]
}
