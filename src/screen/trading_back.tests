// Having a snack back for its rule, and why she may refuse.
import system { FakeDisk }
import /test/playing {
  door_keys, five_rescues, long_ride_keys, new_game, no_long_rides, past_the_help,
}
import /src/app { App }
import /src/game { Objection, game_after_buying }
import /src/helpers
import /src/room { Room }
import /src/rules
import /src/view { expect_speech_fits }
import ./player {
  announcing, look_at_list, screen_after, screen_of, state_of, too_small, type_in_view,
  win_by_hints,
}
import ./reading { Listed }

with Fs, Disk, FileInfo, FileControl = FakeDisk.new()

fn expect_first_bargain_traded_back(edit app: App) {
  screen = screen_of(app)
  expect screen.speech() == "“Fine, here's your cheese stick. This rule is back: {no_long_rides}!”"
  expect screen.rules() == [Listed { number: 1, words: no_long_rides, is_lit: true }]
  expect screen.snacks() == 3 and screen.caption() == "Monday, 9 steps"
  refusal = type_in_view(edit app, "l l 3l 1j 2l j l")
  expect refusal.speech() == "“Nuh-uh! Rule 1: {no_long_rides}!”"
  expect refusal.caption() == "Monday, 15 steps"
}

// Presses w, and expects her to say this, with nothing else changed.
fn expect_no_trade_back(edit app: App, reason: Str) {
  before = copy app
  screen = type_in_view(edit app, "w")
  expect screen.speech() == "“{reason}”" and not screen.rules().any(it => it.is_lit)
  expect state_of(App { ..app, notice: before.notice }) == state_of(before)
  expect app.game.has_traded_back == before.game.has_traded_back
}

test "w returns the snack, and its rule is in force again" {
  var app = announcing()
  type_in_view(edit app, "s1 w")
  expect_first_bargain_traded_back(edit app)
}

test "he stays where he is when he trades back, and u and r don't reverse it" {
  var app = announcing()
  traded_back = type_in_view(edit app, "s1 ll w")
  expect app.game.route == helpers.steps(">>") and app.game.hints.count == 0
  expect traded_back.caption() == "Monday, 11 steps" and traded_back.snacks() == 3
  for (key, steps) in [("u", 10), ("r", 9)] {
    screen = type_in_view(edit app, key)
    expect screen.caption() == "Monday, {steps} steps" and screen.snacks() == 3
    expect screen.rules() == [Listed { number: 1, words: no_long_rides, is_lit: false }]
  }
}

test "w trades back the latest bargain, and the earlier one stands" {
  var app = announcing()
  expect type_in_view(edit app, "\r l l 1l l l l 2l l 3l l")
    .speech()
    .ends_with("NEW RULE: No tossing till you visit the piano!”")
  screen = type_in_view(edit app, "s2 s1 w")
  expect screen.speech() == "“Fine, here's your juice box. This rule is back: {no_long_rides}!”"
  expect screen.snacks() == 2 and screen.rules().map(it => it.words) == [no_long_rides]
  expect app.game.bought_off == [:ticket(:toss, :piano)]
}

test "the snack that's traded back counts in the ending, and in the room's best" {
  var app = announcing()
  type_in_view(edit app, "s1 w")
  expect win_by_hints(edit app).speech().contains("steps and 3 snacks left.")
  expect look_at_list(edit app).contains("steps and 3 snacks left 2 Tuesday")
}

test "after a rescue w needs no Enter, and the rule goes last in her list" {
  var app = announcing()
  expect type_in_view(edit app, "s1 {long_ride_keys}")
    .speech()
    .ends_with("NEW RULE: No riding till you visit the piano!”")
  screen = type_in_view(edit app, "w")
  expect screen.has("Carrying Mr. Moose") and app.game.route.is_empty()
  expect screen.snacks() == 3 and screen.caption() == "Monday, 18 steps"
  expect screen.rules() == [
    Listed { number: 1, words: "No riding till you visit the piano", is_lit: false },
    Listed { number: 2, words: no_long_rides, is_lit: true },
  ]
}

test "after a rescue, w does just what Enter and then w do, even if she refuses" {
  before = each("", "{door_keys} s1", "{door_keys} s1 w s1") + door_keys
  expect screen_after("{before} w").text() == screen_after("{before}\r w").text()
}

test "w only calls off a toss, a bargain, the list, the help or quitting, and waits in a small window" {
  var app = announcing()
  type_in_view(edit app, "s1")
  for keys in ["1w", "mw", "m2w", "?w", "qw"] {
    expect type_in_view(edit app, keys).speech().starts_with("You're on the sofa.")
  }

  type_in_view(edit app, "w", too_small)
  expect screen_of(app).snacks() == 2 and screen_of(app).rules().is_empty()
  type_in_view(edit app, "w")
  expect_first_bargain_traded_back(edit app)

  bought = "{door_keys} s1 {door_keys}"
  expect screen_after("{bought} sw").text() == screen_after("{bought}\r").text()
}

test "w does nothing at the ending" {
  var app = announcing()
  type_in_view(edit app, "s1")
  ending = win_by_hints(edit app)
  expect type_in_view(edit app, "w").text() == ending.text()
    and ending.speech().contains("steps and 2 snacks left.")
  expect look_at_list(edit app).contains("steps and 2 snacks left 2 Tuesday")
}

test "w before any bargain changes nothing, and doesn't use up his chance" {
  var app = new_game(19)
  expect_no_trade_back(edit app, "Trade what back? I'm holding none of your snacks.")
  type_in_view(edit app, "{long_ride_keys} s1 w")
  expect_first_bargain_traded_back(edit app)
}

test "he may buy the rule off again, but she trades back only once in each game" {
  var app = announcing()
  again = type_in_view(edit app, "s1 w s1")
  expect again.speech().starts_with("“Mmm, your cheese stick.")
  expect again.snacks() == 2 and again.rules().is_empty()
  expect_no_trade_back(edit app, "Not again. I only trade back once in a game.")
  rematch = type_in_view(edit app, "m11 {long_ride_keys} s1 w")
  expect rematch.speech().starts_with("“Fine, here's your cheese stick.")
  expect rematch.snacks() == 3 and rematch.rules().size == 1
}

test "he can't buy a rule off for one step, and then have the snack back" {
  var app = announcing()
  type_in_view(edit app, "s1 l l 3l 1j 2l j l k")
  expect_no_trade_back(
    edit app,
    "No trade. You've broken that rule on this crossing: {no_long_rides}. Take back 2 steps first.",
  )

  expect type_in_view(edit app, "uu w").caption() == "Monday, 15 steps"
  expect app.notice == :traded_back
}

test "she says so if the rule would leave no way across" {
  var app =
    past_the_help(game_after_buying(:limit(:scoot, 0), [:limit(:swing, 0), :limit(:ride, 0)]))
  expect_no_trade_back(
    edit app,
    "No trade. I can't find a way across with that rule: No scooting at all.",
  )
}

test "whatever she says about trading back fits, even with the longest rule" {
  longest = Room.all.flat_map(rules.catalog).max_by(rule => rule.text().size) else panic("no rules")
  var app = past_the_help(game_after_buying(longest, []))
  for objection in [Objection.no_way, :broken(100_000)] {
    app.notice = :no_trade_back(objection)
    expect_speech_fits(app)
  }

  type_in_view(edit app, "w")
  expect app.notice == :traded_back
  expect_speech_fits(app)
}

// On Thursday, with seed 29, these leave her with seven rules.
const seven_rescues = [
  "l h k k 1k h k h h h 2h 3h h",
  "l h k h k h k k 1k k h h 3h 2h h",
  "l h k h k h k h l k 1k k h h 3h 2h h",
  "k h k k h j h j l k k h 1k 3k 2h h",
  "l h k h k k h j l k k k h h h h h h h h",
  "l 2k h h k k h j l k k k h h h h h h h h",
  "l 2k k j h h k k h j l k k k h h h h h h h h",
].join("\r")

test "she trades back a bargain that she has made no rule since, with or without a hint" {
  set_time_limit(120s)
  var bargained = new_game(29, :thursday)
  type_in_view(edit bargained, "{seven_rescues}\r s5 s3")
  for keys in ["w", "t w", "t r w"] {
    var app = copy bargained
    screen = type_in_view(edit app, keys)
    expect screen.speech().starts_with("“Fine, here's your juice box.")
    expect screen.snacks() == 2 and screen.caption() == "Thursday, 123 steps"
    expect screen.rules()[5].words == "No swinging once you've scooted"
    ending = type_in_view(edit app, "l 2k k j h h k k h j l k l k h k h k j h j h k h k h 3h 1h h")
    expect ending.speech().contains("YOU WIN") and ending.speech().contains("2 snacks left")
  }
}

// After `five_rescues`, this crossing obeys her rules and the one that he bought off.
const without_cushions = "k h k k h j l k k k h h h h h h h h"

test "she trades back where the way across needs no cushion, but is hard to find among those that do" {
  set_time_limit(120s)
  var app = new_game(20, :thursday)
  screen = type_in_view(edit app, "{five_rescues} w")
  expect screen.speech().starts_with("“Fine, here's your cheese stick.")
  expect screen.snacks() == 3 and screen.caption() == "Thursday, 64 steps"
  expect screen.rules()[4].words == "No swinging till you visit the chair"
  expect type_in_view(edit app, without_cushions).has("Sir Penguin is safe!")
}

test "one hop from the stairs, a hint doesn't change her answer to w" {
  set_time_limit(120s)
  var app = new_game(20, :thursday)
  type_in_view(edit app, "{five_rescues}\r {without_cushions.trim_suffix("h")}")
  var hinted = copy app
  screen = type_in_view(edit app, "w")
  expect type_in_view(edit hinted, "t w").text() == screen.text()
  expect screen.speech().starts_with("“Fine, here's your cheese stick.")
  expect screen.snacks() == 3 and screen.caption() == "Thursday, 81 steps"
}
