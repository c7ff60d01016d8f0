// That a held key isn't slow is tested by the scripts in test/, which have a real clock.
import system { FakeDisk }
import /test/playing { five_rescues, new_game }
import ./player { type_in_view }

with Fs, Disk, FileInfo, FileControl = FakeDisk.new()

test "every press of a held key counts, and so do the keys behind it" {
  set_time_limit(120s)
  var app = new_game(20, :thursday)
  expect type_in_view(edit app, "{five_rescues} {"w".repeat(90)}").snacks() == 3
  expect app.notice == :no_trade_back(:only_once)

  app = new_game(1, :thursday)
  speech = type_in_view(edit app, "k 1h h 2h {"t".repeat(90)}").speech()
  expect speech.ends_with("Take back 1 step.") and app.game.hints.count == 90
  expect type_in_view(edit app, "u t m").has("YOUR BEST") and app.game.hints.count == 91
}
