// What the animal whispers, and where following it leads.
import system { FakeDisk }
import /test/playing { keys_for, long_ride_keys, new_game }
import /src/referee
import /src/view { steps_shown }
import ./player { follow_hint, last_crossing, screen_after, type_in_view }

with Fs, Disk, FileInfo, FileControl = FakeDisk.new()

test "t asks the animal for a hint" {
  expect screen_after("t").speech() == "Teddy whispers: hop right. (→)"
  expect screen_after("ljljt").speech() == "Teddy whispers: toss the blue cushion right. (1 then →)"
  expect screen_after("k bk gl yl t").speech().ends_with("Take back 1 step.")
}

test "a hint's words and keys are those of the step that it means" {
  var app = each(new_game(), last_crossing())
  type_in_view(edit app, each("", "lkkk"))
  while app.mode is :crossing {
    words = type_in_view(edit app, "t").speech()
    :hint(hint) = app.notice else panic("there was no hint")
    :next(step) = hint else {
      follow_hint(edit app)
      continue
    }

    way = referee.heading(step)
    trick = ["scoot", "swing", "ride"].first_where(word => referee.did(step, word)) else "hop"
    deed = if referee.did(step, "toss") {
      "toss the {referee.thing_under(step.after)}"
    } else {
      "{trick}"
    }

    expect words.contains(" whispers: {deed} {way}. (")

    keys = words.cut('(').1 else panic("no keys are given")
    arrows = keys.replace("←", "h").replace("↓", "j").replace("↑", "k").replace("→", "l")
    type_in_view(edit app, arrows.replace("then", "").replace(")", ""))
    expect steps_shown(app).last() == step
  }
}

test "a hint doesn't lead him back along a detour that he has taken back" {
  expect screen_after("{each("kt u", "kjkjt r")} t").speech() == "Teddy whispers: hop right. (→)"
}

test "a hint gives a step where the way on depends on just where a cushion lies" {
  var app = new_game(1, :thursday)
  type_in_view(edit app, "h 3k")
  while app.mode is :crossing {
    words = type_in_view(edit app, "t").speech()
    some(:hint(:next(step))) = app.notice else panic("the hint was: {words}")
    type_in_view(edit app, keys_for([step.move]))
  }

  expect app.game.rescued == 1
}

test "at a dead end, the hint sends him back only as far as he needs to go" {
  (keys, count) = each(("k 2l j h j 1j k k l j l k 3j", 1), ("k 1k 2l 3j k h j j", 5))
  var app = new_game()
  speech = type_in_view(edit app, "{keys} t").speech()
  expect speech.ends_with("Take back {count.with_noun("step", "steps")}.")
    and app.game.hints.count == 1

  expect type_in_view(edit app, "{"u".repeat(count - 1)} t").speech().ends_with("Take back 1 step.")
  type_in_view(edit app, "u t")
  expect app.notice is some(:hint(:next(_)))
}

test "at a real dead end on Thursday, the hint takes back only the step that led into it" {
  var app = new_game(1, :thursday)
  keys = each("k 1h h 2h t", "l 2k h 1h t")
  expect type_in_view(edit app, keys).speech().ends_with("Take back 1 step.")
  type_in_view(edit app, "u t")
  expect app.notice is some(:hint(:next(_)))
}

test "a hint that's asked for again in the same place knows of a trade back in between" {
  var app = new_game(19)
  expect type_in_view(edit app, "{long_ride_keys} s1 l l 3l 1j 2l j t").speech()
    == "Bunny whispers: ride right. (→)"

  screen = type_in_view(edit app, "w")
  expect screen.speech().starts_with("“Fine, here's your cheese stick.")
  expect screen.caption() == "Monday, 15 steps" and app.game.scene().underfoot() == :basket
  expect type_in_view(edit app, "t").speech()
    == "Bunny whispers: I can't see a way from here. Take back 3 steps."
  expect type_in_view(edit app, "u u u t").speech() == "Bunny whispers: hop right. (→)"
}
