// How she counts his tricks, announces a rule, and refuses a step that breaks one.
import system { FakeDisk }
import extra/term_ui as ui
import /test/playing {
  by_basket, by_door, by_table, door_keys, keys_for, long_ride_keys, moves, new_game,
}
import /src/app { App }
import /src/game { animals }
import /src/helpers
import /src/referee
import /src/room { Room }
import /src/scene { Step, Trick }
import /src/view { expect_speech_fits, steps_shown }
import ./player { last_crossing, rescue_by_hints, screen_after, screen_of, type_in_view }
import ./reading { Listed }

with Fs, Disk, FileInfo, FileControl = FakeDisk.new()

test "the tally marks the trick that he's relying on" {
  expect screen_after("lkk").has("toss 0  [scoot 2]  swing 0")
}

test "in each new room, she counts his tricks and goes after the one that he relied on" {
  (room, keys, steps, tally, trick) = each(
    (Room.tuesday, "h h k h h j 1h 2h h", 9, "toss 2 scoot 0 [swing 4] ride 2", Trick.swing),
    (Room.wednesday, "h 1k k 2k k l k l l", 9, "toss 2 scoot 0 swing 0 [ride 11]", Trick.ride),
    (Room.thursday, "k k 1k h k h h h 2h 3h h", 11, "toss 3 scoot 0 [swing 4] ride 3", Trick.swing),
    (Room.friday, "k l l j j l l 1l 2j 3l l", 11, "[toss 3] scoot 0 swing 2 ride 3", Trick.toss),
  )
  var app = new_game(each(0..3), room)
  screen = type_in_view(edit app, keys)
  expect screen.caption() == "{room.title}, {steps} steps" and screen.has("Teddy is safe!")
  expect screen.tally() == "She counts {tally}"
  expect app.mode is :reviewing(_, :new_rule(_, target)) and target == trick
}

test "after a rescue she announces a rule, shows what it forbids, and waits for Enter" {
  var app = new_game()
  screen = type_in_view(edit app, "{door_keys} lll")
  expect screen.speech()
    == "“Fine, Teddy is safe. But you're not a monkey. NEW RULE: {app.game.rules[0].text()}!”"
  expect screen.has("NO!") and screen.has("●○○○○○○○") and screen.has("[swing 4]")
  expect type_in_view(edit app, "\r").has("Carrying Bunny")
}

test "the README's example ends as it says" {
  var app = new_game(19)
  screen = type_in_view(edit app, long_ride_keys)
  expect screen.speech()
    == "“Fine, Teddy is safe. But that basket is not a boat. NEW RULE: No rides longer than 4 squares!”"
  expect screen.key_help() == "Enter fetch the next animal  s bargain  m rooms  q quit"
}

test "her complaint is about the trick that he relied on" {
  (script, complaint) = each(
    (by_table, "But you and those cushions."),
    (">^v^v^^^>> >>>v bv g>>", "But you love that stool."),
    (by_door, "But you're not a monkey."),
    (by_basket, "But that basket is not a boat."),
  )
  expect screen_after(keys_for(moves(script))).speech().contains(complaint)
}

test "she owns up when she can't stop his favorite trick, or can't think of a rule at all" {
  var app = new_game()
  type_in_view(edit app, door_keys)
  :reviewing(taken, _) = copy app.mode else panic("there was no rescue")
  app.mode = :reviewing(taken, :new_rule(:limit(:scoot, 2), :scoot))
  expect screen_of(app)
    .speech()
    .contains("I can't think how to stop the swinging, but I saw you scooting")
  expect_speech_fits(app)
  app.mode = :reviewing(taken, :stumped)
  expect screen_of(app).speech().ends_with("I can't think of a fair one.”")
}

test "in every round, the rule that she announces is the one that's added and lit up" {
  var app = new_game(each(1, 2))
  for _ in 1..animals.size {
    before = screen_of(app).rules()
    rescue_by_hints(edit app)
    screen = screen_of(app)
    after = screen.rules()
    expect after.size == before.size + 1 and after[..before.size] == before
    expect after[before.size].is_lit
      and screen.speech().ends_with(" NEW RULE: {after[before.size].words}!”")
    type_in_view(edit app, "\r")
  }
}

test "the review crosses out just the steps that the new rule's words forbid" {
  var app = new_game(each(0..6))
  screen = type_in_view(edit app, door_keys)
  [Listed { words, is_lit: true, .. }] = screen.rules()[..] else panic("the rule isn't lit up")
  taken = helpers.steps(by_door)
  for at, step in taken {
    (left, row) = (2 + step.after.boy.column * 5, 3 + step.after.boy.row * 2)
    is_crossed_out = screen.line(row).char_list()[left..left + 3] == ['N', 'O', '!']
    expect is_crossed_out == referee.forbids(words, taken[..at], step)
  }
}

test "a refused step is answered with its rule, which is lit up in the list" {
  var app = new_game()
  type_in_view(edit app, "{door_keys}\r")
  for move in moves(by_door) {
    if app.notice is none { type_in_view(edit app, keys_for([move])) }
  }

  screen = screen_of(app)
  rule = app.game.rules[0].text()
  expect screen.speech() == "“Nuh-uh! Rule 1: {rule}!”"
  expect ui.highlighted_text(screen.frame).contains(rule.first_bytes(10))
}

test "a step that breaks several rules is answered with all of them" {
  var app = new_game()
  type_in_view(edit app, door_keys)
  for _ in 0..2 { rescue_by_hints(edit app) }

  app.notice = :refused(helpers.steps(">")[0], [0, 2])
  screen = screen_of(app)
  expect screen.speech() == "“Nuh-uh! Rule 1: {app.game.rules[0].text()}! And rule 3!”"
  expect screen.rules().map(it => it.is_lit) == [true, false, true]
}

// Tries the step, and expects the screen to name just the listed rules that the referee says it
// breaks. Returns those.
fn expect_fair_call(before: App, step: Step) -> List<Listed> {
  listed = screen_of(before).rules()
  broken = listed.filter(it => referee.forbids(it.words, before.game.route, step))
  var app = copy before
  screen = type_in_view(edit app, keys_for([step.move]))
  if broken.is_empty() {
    expect steps_shown(app) == before.game.route + [step] and not screen.has("Nuh-uh")
  } else {
    others = broken[1..].map(it => " And rule {it.number}!").join("")
    expect screen.speech() == "“Nuh-uh! Rule {broken[0].number}: {broken[0].words}!{others}”"
    expect screen.rules().filter(it => it.is_lit).map(it => it.number)
      == broken.map(it => it.number)
    expect app.game.route == before.game.route and screen.has("NO!")
  }

  broken
}

test "a refusal quotes and lights up the very rules whose words the step breaks" {
  var app = last_crossing(), quoted = Set<Int>(), most_at_once = 0
  type_in_view(edit app, each("", "s1"))  // After a bargain, the later rules get new numbers.
  for script in ["^ y>", ">^^>>^>", ">><", ">v>v y>>^"] {
    type_in_view(edit app, "r")
    for next in moves(script) {
      for move in moves("> < ^ v b> g^ y^ yv") {
        :made(step) = app.game.scene().attempt(move) else continue
        broken = expect_fair_call(app, step)
        if broken.first() is some(first) { quoted.add(first.number) }
        most_at_once = max(most_at_once, broken.size)
      }

      type_in_view(edit app, keys_for([next]))
    }
  }

  // Every rule had its turn at being quoted.
  expect quoted.size == app.game.rules.size and most_at_once >= 3
}
