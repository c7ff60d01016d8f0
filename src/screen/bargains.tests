// Buying a rule off with a snack.
import system { FakeDisk }
import /test/playing { door_keys, long_ride_keys, new_game, no_long_rides }
import /src/helpers
import ./player { announcing, last_crossing, screen_after, screen_of, type_in_view, won }
import ./reading { Listed }

with Fs, Disk, FileInfo, FileControl = FakeDisk.new()

test "s and a rule's number trade a snack for it" {
  expect screen_after("s").speech() == "“I haven't even made any rules. Yet.”"
  expect screen_after("{door_keys}\r s").speech().starts_with("“Give me your cheese stick")
  screen = screen_after("{door_keys}\r s1")
  expect screen.speech().contains("Deal.") and screen.snacks() == 2 and screen.has("None.")
  expect screen_after("{door_keys}\r s1".repeat(3) + "s").speech() == "“No snack, no deal.”"
}

test "any other key keeps the snack" {
  key = each("0", "2", "l", "\x1b")
  expect screen_after("{door_keys}\r s{key}").text() == screen_after("{door_keys}\r").text()
}

test "s and a number buy off the rule that's listed under that number" {
  var app = last_crossing()
  type_in_view(edit app, "lj")
  for snack in ["cheese stick", "juice box", "last cookie"] {
    var words = screen_of(app).rules().map(it => it.words)
    at = if snack == "juice box" { words.size - 1 } else { each(0..words.size) }
    bought = words.remove(at)
    expect type_in_view(edit app, "s").speech()
      == "“Give me your {snack}, and I'll drop one rule. Which number?”"
    screen = type_in_view(edit app, "{at + 1}")
    expect screen.speech() == "“Mmm, your {snack}. Deal. You can forget this one: {bought}.”"
    expect screen.rules() == List.filled_by(words.size, it => Listed {
      number: it + 1,
      words: words[it],
      is_lit: false,
    })

    expect app.game.route == helpers.steps(">v")
  }
}

test "a limit on a ride's length that he bought off isn't followed by a lower one, or a ban" {
  (seed, first, second): (Int, Text, Text) = each(
    (19, long_ride_keys, "j 3j 2l l 1l l l k l"),
    (39, "j 3l 2j l 1l l k l k", "j 2j 3l l 1l l l k l"),
  )
  var app = new_game(seed)
  expect type_in_view(edit app, first).speech().ends_with("NEW RULE: {no_long_rides}!”")

  speech = type_in_view(edit app, "\r s1 {second}").speech()
  expect app.game.rescued == 2 and app.mode is :reviewing(_, :new_rule(_, :ride))
  expect not speech.contains("No rides longer") and not speech.contains("No riding at all")
}

test "s bargains while she's announcing her rule" {
  var app = announcing()
  screen = type_in_view(edit app, "s1")
  expect screen.snacks() == 2 and app.game.rules.is_empty()
  expect screen.speech().ends_with("You can forget this one: {no_long_rides}.”")
}

test "after a rescue, s does just what Enter and then s do, even with no snack left" {
  before = "{door_keys}\r s1".repeat(each(0..=3)) + door_keys
  then = each("", "1", "x")
  expect screen_after("{before} s{then}").text() == screen_after("{before}\r s{then}").text()
}

test "s does nothing after the last rescue" {
  var app = won()
  ending = screen_of(app).text()
  expect type_in_view(edit app, "s1").text() == ending
}
