// These tests play whole games in the real main, on a simulated machine.
import extra/tui
import server/scenarios { HostProcess, becomes_true, read_file, start_command }
import /test/playing { keys_for, new_game, press_without_view }
import ./app { App }
import ./main
import ./search

// The keys of the ways that the quick search finds, until this many animals are safe. They're
// pressed in `app` too.
fn keys_to_rescue(edit app: App, animals: Int) -> Text {
  var keys = ""
  while app.game.rescued < animals {
    way = search.quick(app.game.room, app.game.rules) else panic("there's no way across")
    enter = if app.game.rescued > 0 { "\r" } else { "" }
    crossing = "{enter}{keys_for(way.map(step => step.move))}"
    press_without_view(edit app, crossing)
    keys.add(crossing)
  }

  keys
}

// Types the keys, and waits for the screen to show the text. Returns that screen.
fn shown_after(game: HostProcess, keys: Str, expected: Str) -> Text {
  game.type_text(keys)
  expect becomes_true(2s, () => screen(game).contains(expected))
  screen(game)
}

fn screen(game: HostProcess) -> Text {
  var pane = tui.Pane.new(80, 24, 0)
  _ = pane.push(game.terminal_output().bytes)
  pane.frame(0).text()
}

fn open_game(arguments: Str) -> HostProcess {
  game = start_command(arguments, has_terminal: true)
  _ = shown_after(game, "", "The floor is lava")
  _ = shown_after(game, " ", "Carrying Teddy")
  game
}

test "two games that are open at once keep each other's bests, even if one is killed"
    with scenarios {
  set_time_limit(120s)
  var app = new_game(2)
  monday = keys_to_rescue(edit app, 8)
  monday_score = app.game.score().text()
  press_without_view(edit app, "m5")
  friday = "m5{keys_to_rescue(edit app, 8)}"

  scenarios.run(
    main.main,
    autostart: false,
    settings: ["HOME=/home/boy"],
    files: [("/home/boy/toys", "")],
    () => {
      (first, second) = (open_game("--seed 2"), open_game("--seed 2"))
      _ = shown_after(first, monday, "That's a new best for Monday!")
      _ = shown_after(second, "t{monday}", "Room's best: {monday_score}.")
      _ = shown_after(second, friday, "That's a new best for Friday!")
      second.signal(:kill)

      list = shown_after(open_game(""), "m", "YOUR BEST").words().list().join(" ")
      expect list.contains(
        "1 Monday {monday_score} 2 Tuesday not won yet 3 Wednesday not won yet 4 Thursday not won yet 5 Friday {app.game.score().text()}"
      )
      expect read_file("/home/boy/.little-sisters-lava") is not none
    },
  )
}

test "--scores names the file, which gets a win even if he quits at once, and nothing less"
    with scenarios {
  set_time_limit(120s)
  var app = new_game(2)
  seven = keys_to_rescue(edit app, 7)
  eighth = keys_to_rescue(edit app, 8)
  (keys, is_saved) = each(("{seven}qq", false), ("{seven}{eighth}q", true))
  scenarios.run(
    main.main,
    autostart: false,
    settings: ["HOME=/home/boy"],
    files: [("/home/boy/toys", "")],
    () => {
      game = open_game("--seed 2 --scores bests")
      game.type_text(keys)
      expect game.wait_for_exit(5s) == 0 and (read_file("bests") is not none) == is_saved
      expect read_file("/home/boy/.little-sisters-lava") is none
    },
  )
}

test "he can win with a shopping list for a scores file, or with no home folder" with scenarios {
  set_time_limit(120s)
  var app = new_game(2)
  keys = keys_to_rescue(edit app, 8)
  scenarios.run(main.main, autostart: false, files: [("list", "milk, eggs")], () => {
    game = open_game(each("--seed 2 --scores list", "--seed 2"))
    expect shown_after(game, "m", "YOUR BEST").contains("Scores aren't being saved.")
    expect shown_after(game, "x{keys}", "YOU WIN").contains("Scores aren't being saved.")
    expect read_file("list") == "milk, eggs"
  })
}
