// These tests run the real main on a fake terminal. Time is simulated, so waiting takes no time.
import sockets { FakeSignals }
import system { FakeEnv, FakeLog, FakeStdin, FakeStdout }
import unix { FakeTerminal }
import extra/tui { Frame, Key, Style }
import /test/playing { door_keys, keys_for, long_ride_keys, new_game, press_without_view }
import ./helpers
import ./room { Spot, columns, rows }
import ./scene { Scene }
import ./search

with Env = FakeEnv.new(),
  Log = FakeLog.new(),
  Signals = FakeSignals.new(),
  Stdin = FakeStdin { input: [], stays_open: true },
  Stdout, Console = FakeStdout.new(),
  Terminal = FakeTerminal.new()

test "q quits, and the terminal is put back" {
  // If the q were lost, the program would rightly keep running.
  run_as_written()
  Stdin.after(1s, " ")
  Stdin.after(2s, "q")
  expect main() == 0 and Terminal.mode is :normal
  expect Stdout.out.contains("Carrying Teddy")
}

test "Ctrl-C isn't a success" {
  run_as_written()
  Stdin.after(1s, "\x03")
  expect main() == 130
}

test "the terminal is put back after SIGTERM" {
  run_as_written()  // If the signal were lost, the program would rightly keep running.
  Signals.after(1s, :term)
  _ = main()
  expect Terminal.mode is :normal and Signals.exit_signal == :term
}

test "it says so if there's no terminal" {
  Terminal.attached = false
  expect main() == 1 and Log.lines.any(line => line.contains("can't use the terminal"))
}

test "--seed chooses the rules that she makes" {
  run_as_written()
  seed = each(1, 2, 3, 4)
  var expected = new_game(seed)
  press_without_view(edit expected, door_keys)

  Env.arguments = ["--seed", "{seed}"]
  Stdin.after(1s, " {door_keys}")
  Stdin.after(2s, "qq")
  expect main() == 0 and Stdout.out.contains("NEW RULE: {expected.game.rules[0].text()}!")
}

// Types each piece at once, a second after the last, and returns the app as Ctrl-C leaves it.
fn type_on_terminal(take app: App, pieces: [Text]) -> App {
  for at, piece in pieces { Stdin.after(1s * (at + 1), piece) }
  Stdin.after(1s * (pieces.size + 1), "\x03")
  expect run_on_screen(edit app, none) is :interrupted
  app
}

test "Esc keeps the snack, even if the next key comes right behind it" {
  run_as_written()
  app = type_on_terminal(App.new(1), [" {door_keys}\r", "s", "\x1b1", "1"])
  expect app.game.rules.size == 1 and app.game.snacks_left() == 3
}

test "two keys that arrive together do just what they would one at a time" {
  run_as_written()
  keys: List<(Str, Key)> = [
    ("\x1b", :escape),
    ("\x1b[C", :right),
    ("\r", :enter),
    ("\x7f", :backspace),
    ("1", :char('1')),
    ("s", :char('s')),
  ]
  (first, second) = (each(keys), each(keys))
  var expected = new_game()
  expected.press(:char('1'))

  typed = type_on_terminal(expected, ["{first.0}{second.0}"])
  for key in [first.1, second.1] { expected.press(key) }
  expect (typed.mode, typed.notice, typed.game.route)
    == (expected.mode, expected.notice, expected.game.route)
}

test "q and Ctrl-C end the program in a window that has become too small" {
  run_as_written()
  (keys, status) = each(("qsqq", 0), ("\x03", 130))
  Env.arguments = ["--seed", "19"]
  Stdin.after(1s, " {long_ride_keys}")
  Terminal.after(2s, 60, 20)
  Signals.after(2s, :winch)
  Stdin.after(3s, "\rs1")
  Stdin.after(4s, keys)
  expect main() == status
  expect Stdout.out.contains("Please") and not Stdout.out.contains("Deal.")
}

test "a key is ignored even if it comes before the signal that the window has shrunk" {
  run_as_written()
  Terminal.after(2999ms, 60, 20)
  app = type_on_terminal(App.new(19), [" {long_ride_keys}\r", "s", "1"])
  expect app.mode is :bargaining and app.game.snacks_left() == 3
}

test "--room chooses the day, which is Monday without it" {
  run_as_written()
  (arguments, day) = each(
    ("", "Monday"),
    ("--room 1", "Monday"),
    ("--room 2", "Tuesday"),
    ("--room 3", "Wednesday"),
    ("--room 4", "Thursday"),
    ("--room 5", "Friday"),
  )
  Env.arguments = arguments.words().map(word => Text(word))
  Stdin.after(1s, " ")
  Stdin.after(2s, "q")
  expect main() == 0 and Stdout.out.contains(day)
}

test "a room that isn't 1 to 5 is refused before the game starts, as a bad seed is" {
  (option, value) = each(("--room", "0"), ("--room", "6"), ("--room", "x"), ("--seed", "x"))
  Env.arguments = [option, value]
  expect main() == 2 and Log.lines.any(line => line.contains(option)) and Stdout.out.is_empty()
}

// Runs main on this kind of terminal, types each piece, and returns what it draws before it leaves
// the screen.
fn output_on(term: Str, room: Room, pieces: [Text]) -> List<u8> {
  Env.vars["TERM"] = term
  Env.arguments = ["--room", "{room.number()}", "--seed", "1"]
  for at, piece in pieces { Stdin.after(100ms * (at + 1), piece) }
  Stdin.after(100ms * (pieces.size + 1), "\x03")
  expect main() == 130
  copy Stdout.out.cut_bytes("\x1b[?1049l").0
}

fn cells(frame: Frame) -> List<List<(Char, Style)>> {
  frame.runs().map(row => row.flat_map(run => run.text.char_list().map(it => (it, run.style))))
}

test "every bare square of the rug has another background than the floor" {
  run_as_written()
  (term, room) = (each("xterm", "linux", "screen", "xterm-256color"), each(Room.all))
  var pane = tui.Pane.new(80, 24, 0)
  _ = pane.push(output_on(term, room, [" "]))
  shown = cells(pane.frame(0))

  var of_rug = Set<tui.Color>(), of_floor = Set<tui.Color>()
  for row in 0..rows {
    for column in 0..columns {
      spot = Spot { column, row }
      if Scene.start(room).perch_at(spot) is not none { continue }
      (_, style) = shown[2 + 2 * row][1 + 5 * column]
      if room.tile(spot) is :rug { of_rug.add(style.background) }
      if room.tile(spot) is :floor { of_floor.add(style.background) }
    }
  }

  expect of_rug.size == 1 and of_floor.size == 1 and of_rug != of_floor
}

test "on no terminal is a character ever drawn in the color of its own background" {
  set_time_limit(120s)
  run_as_written()
  (term, room) = (each("xterm", "linux", "screen", "xterm-256color"), each(Room.all))

  // He moves each prop about, sees the list and a hint, and then hears her rule and breaks it.
  var pieces: List<Text> = [" "]
  for ramble in helpers.rambles(0, room) {
    pieces += ramble.first_items(12)
        .filter(step => not step.after.has_arrived())
        .map(step => keys_for([step.move]))
      + ["r"]
  }

  way = search.quick(room, []) else panic("there's no way across")
  crossing = way.map(step => keys_for([step.move]))
  pieces += ["m", "x", "t"] + crossing + ["s", "x"] + crossing

  var pane = tui.Pane.new(80, 24, 0), has_refused = false
  for chunk in output_on(term, room, pieces).chunks(500) {
    _ = pane.push(chunk)
    if pane.frame(0).text().contains("Nuh-uh") { has_refused = true }
    for (symbol, style) in cells(pane.frame(0)).join([]) {
      expect symbol == ' ' or style.color != style.background or style.color == :usual
    }
  }

  expect has_refused
}
