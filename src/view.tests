// That everything fits on the screen. What it shows, and what the keys do, is tested in screen/.
import /test/playing { door_keys, new_game, press_without_view }
import ./rules

// The steps that the room shows, which after a rescue are those of that crossing.
pub fn steps_shown(app: App) -> [Step] { shown_route(app) }

// Whatever is said has to fit between the tally and the line of keys.
pub fn expect_speech_fits(app: App) {
  expect tui.wrap([Run { text: "“{speech(app).text}”" }], board.width - 2).size <= 3
}

test "any seven rules fit beside the room" {
  for rule in rules.catalog(each(Room.all)) {
    expect tui.wrap([Run { text: rule.text() }], width - rules_column - 2).size <= 3
  }
}

test "all of the help fits" {
  expect tui.wrap([Run { text: help }], width - 2).size <= height - 3
}

test "the line of keys always fits" {
  for keys in ["", "1", "m", "q", "?", door_keys, "{door_keys}s", "{door_keys}m2"] {
    var app = new_game()
    press_without_view(edit app, keys)
    expect key_help(app).char_count() < width
  }
}

test "no keys can break the screen" (picks: List<u8>) {
  var app = new_game()
  press_without_view(edit app, door_keys)
  keys = "hjklllbgy0129urstwm?q\r".char_list()
  for pick in picks {
    press_without_view(edit app, "{keys[pick % keys.size]}")
    expect draw(app, 0, :ansi256).rows == height
    expect_speech_fits(app)
  }
}
