// Types into the built program, PROGRAM, on a terminal of its own, and checks what it draws.
//
// This is for what the fakes can't show: real speed, and the real disk within the program's limits.
// Whole screens are tested in src/screen/.
import exec
import net
import settings
import tasks
import extra/tui
import ./held_keys { to_slowest_dead_end, to_slowest_refusal }
import ./playing { door_keys }

// Plays the program's output on `screen`, which is a terminal emulator, until that shows `text`.
fn wait_for(terminal: net.Conn, edit screen: tui.Pane, text: Str) {
  started = Clock.monotonic()
  while not screen.frame(0).text().contains(text) {
    // The lava keeps bubbling, so the output alone would never time out.
    if Clock.monotonic() - started > 60s {
      panic("it didn't show {text}, but {screen.frame(0).text()}")
    }

    output = tasks.limit_waits(10s, () => terminal.next()) catch _ { none }
    _ = screen.push(output else panic("it didn't show {text}, but {screen.frame(0).text()}"))
  }
}

// Starts the program with this folder as its home, and closes the help. It types each of the keys
// and waits for the text beside them, and then quits. Returns how long the last of them took.
fn play(command: exec.Command, script: [(Text, Text)], quit_keys: Str = "q") -> ignorable Duration {
  options = exec.Start {
    input: :terminal,
    output: :terminal,
    rows: 24,
    columns: 80,
    input_permit: exec.any_input(),
    settings: [exec.EnvVar { name: "HOME", value: "." }],
  }

  :started(child) = exec.start(command, options) else panic("it didn't start")
  terminal = Exec.stream(child, :input) else panic("it has no terminal")
  var screen = tui.Pane.new(80, 24, 0)
  wait_for(terminal, edit screen, "The floor is lava")
  terminal.add(" ".bytes)
  var taken = 0s
  for (keys, expected) in script {
    started = Clock.monotonic()
    terminal.add(keys.bytes)
    wait_for(terminal, edit screen, expected)
    taken = Clock.monotonic() - started
  }

  terminal.add(quit_keys.bytes)

  // Read to the end, since it can't end while the terminal's buffer is full.
  while tasks.limit_waits(10s, () => terminal.next()) is not none {}
  if not exec.wait_for_end(child) is :exited(0) { panic("it didn't end cleanly") }
  taken
}

// Three seconds of holding a key are 90 presses, and the next key has two seconds more.
fn hold(command: exec.Command, first: (Text, Text), key: Str) {
  taken = play(command, [first, ("{key.repeat(90)}m", "YOUR BEST")], "qq")
  if taken > 5s { panic("holding {key} held up the next key for {taken}") }
}

// The eight crossings of a game on Monday with --seed 2.
const crossings: List<Text> = [
  "lljjblllkl", "lljjblllgkylk", "llbllllgllyll", "kgljlkklkllljyjbll", "kgljlkklkljlbllyll",
  "kgljlkhlklkljlbllyll", "kyljlkhlklkljlgllbll", "kyljlkhlkklljlgllbll",
]

fn main() {
  program = settings.text("PROGRAM") else panic("PROGRAM isn't set")

  // A hint after a thousand steps at a dead end, and then a rescue.
  dead_end = "kbkglyl{"hl".repeat(500)}t"
  play("{program}", [(dead_end, "1,001 steps."), ("r{door_keys}", "NEW RULE")], "qq")

  // A trade back whose careful search runs to its bound, and then one that she makes.
  play(
    "{program} --room 5 --seed 425",
    [("{to_slowest_refusal}w", "I can't find a way across"), ("s1w", "here's your last cookie")],
    "qq",
  )

  hold("{program} --room 5 --seed 425", ("{to_slowest_refusal}w", "I can't find a way"), "w")
  hold("{program} --room 5 --seed 146", ("{to_slowest_dead_end}t", "I can't see a way"), "t")

  // A win is saved in the home folder, where the next game finds it.
  play("{program} --seed 2", [(crossings.join(" "), "new best")])
  play("{program}", [("m", "Monday     0 hints, 110 steps and 3 snacks left")])

  // Its own terminal is no place for scores, and it mustn't wait to read them there.
  play("{program} --scores /dev/stdin", [("m", "Scores aren't being saved.")])
}
