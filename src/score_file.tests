import system { FakeDisk }
import tasks
import server/scenarios { check_all_or_nothing, check_concurrent, run_command }
import ./room { Room }
import ./scores { Score }

fn win(room: Room, hints: Size) -> Bests {
  var wins = Bests.new()
  wins.record(room, Score { hints, steps: 100, snacks_left: 3 })
  wins
}

// Stands in for a game. `ROOM HINTS` saves a win, and with no arguments it prints each room's
// hints.
fn scorer() -> u8 {
  if Env.args() is [day, hints] {
    wins =
      win(Room.from_name(day) else return 2, Size.of(hints.to_int() else return 2) else return 2)
    _ = save("scores", wins) catch _ { return 1 }
  } else {
    bests = load("scores") else return 1
    Console.print(Room.all.map(room => bests.get(room).map(it => "{it.hints}") else "-").join(" "))
  }

  0
}

test "a kill, a power cut or a failing disk while it saves loses no best" with scenarios {
  scenarios.run(scorer, autostart: false, () => {
    for earlier in ["monday 5", "friday 2"] { expect run_command(earlier).exit_code == 0 }
    check_all_or_nothing(each("monday 4", "tuesday 1"), reads: [""])
  })
}

test "nor do they leave a first save half written" with scenarios {
  scenarios.run(scorer, autostart: false, () => check_all_or_nothing("monday 4", reads: [""]))
}

test "two games that save at once end up as if they had taken turns" with scenarios {
  scenarios.run(scorer, autostart: false, () => {
    if each(false, true) { expect run_command("monday 5").exit_code == 0 }
    check_concurrent("monday 3", each("monday 2", "monday 4", "friday 1"), reads: [""])
  })
}

test "however four games' saves overlap, each room keeps the best of them" with scenarios {
  scenarios.run(scorer, autostart: false, () => {
    wins: List<Text> = ["monday 3", "monday 1", "friday 2", "monday 2"]
    results = simulate(only: [], () => tasks.map(wins, it => run_command(it)))
    expect results.all(it => it.exit_code == 0) and run_command("").stdout == "1 - - - 2\n"
  })
}

test "the file is JSON, and one from this version goes on opening"
    with Fs, Disk, FileInfo, FileControl = FakeDisk.new() {
  saved = `{"bests":[["tuesday",{"hints":2,"steps":100,"snacks_left":3}]]}`
  expect save("scores", win(:tuesday, 2)).get(:tuesday) is none and io.read_text("scores") == saved
  expect load("scores") == win(:tuesday, 2)
}

test "a save doesn't replace what another program has put there since the load"
    with Fs, Disk, FileInfo, FileControl = FakeDisk.new() {
  expect load("scores") == Bests.new()
  io.save("scores", "milk, eggs")
  expect save("scores", win(:monday, 0)) fails NotScores {}
  expect io.read_text("scores") == "milk, eggs"
}
