// The words under the picture of the room.
import ./app { App, RoomList }
import ./game { Game, Objection, Verdict, animals, snacks }
import ./hints { Hint }
import ./room { Room }
import ./scene { Hitch, Perch, Step, Trick }
import ./scoreboard { Saving, Standing }
import ./sister

// `is_hers` says whether it's the sister who is speaking.
pub data Speech { text: Text, is_hers: Bool = false }

pub fn speech(app: App) -> Speech {
  match app.front() {
    :quit_question => Speech {
      text: "Giving up? Then the animals are MINE. Press q again.",
      is_hers: true,
    }
    :help => Speech { text: "" }  // It fills the screen.
    :room_list(list) => about_rooms(list)
    :game => about_game(app)
  }
}

fn about_game(app: App) -> Speech {
  match app.notice {
    some(:blocked(hitch)) => Speech { text: hitch_text(hitch) }
    some(:refused(_, broken)) => Speech { text: refusal(app.game, broken), is_hers: true }
    some(:hint(hint)) => Speech { text: "{animals[app.game.rescued]} whispers: {hint_text(hint)}" }
    some(:bargained) => Speech { text: deal(app.game), is_hers: true }
    some(:no_snacks) => Speech { text: "No snack, no deal.", is_hers: true }
    some(:no_rules) => Speech { text: "I haven't even made any rules. Yet.", is_hers: true }
    some(:traded_back) => Speech { text: deal_undone(app.game), is_hers: true }
    some(:no_trade_back(objection)) => Speech {
      text: objection_text(app.game, objection),
      is_hers: true,
    }
    none => match app.mode {
      :crossing => Speech { text: advice(app.game.scene().underfoot() else panic("he's in lava")) }
      :aiming(color) => Speech {
        text: "Toss the {color.name} cushion which way? You'll hop onto it.",
      }
      :bargaining => Speech {
        text: "Give me your {snacks[app.game.bought_off.size]}, and I'll drop one rule. Which number?",
        is_hers: true,
      }
      :reviewing(route, verdict) => Speech { text: review(app.game, route, verdict), is_hers: true }
    }
  }
}

fn about_rooms(list: RoomList) -> Speech {
  match list {
    :choosing => Speech { text: "Press a room's number to start a new game there." }
    :confirming(room) => Speech {
      text: "Starting over on {room.title}? Then the animals are MINE. Press {room.number()} again.",
      is_hers: true,
    }
  }
}

fn hitch_text(hitch: Hitch) -> Text {
  match hitch {
    :lava => "That's lava! To toss a cushion there, press 1, 2 or 3 and then the arrow."
    :obstacle(:cat) => "The cat opens one eye. Better not."
    :obstacle(obstacle) => "The {obstacle.title} is in the way."
    :in_the_way => "Something's in the way."
    :rug => "The stool's legs catch on the rug."
    :hinge => "The door doesn't swing that way."
    :already_tossed => "You've already tossed that cushion. Press u to take back a step."
    :arrived => "You're already on the stairs."
  }
}

fn advice(perch: Perch) -> Text {
  match perch {
    :furniture(furniture) =>
      "You're on the {furniture.title}. Hop to something next to you, or toss a cushion."
    :cushion(color) => "You're wobbling on the {color.name} cushion."
    :stool => "You're on the stool. It scoots a square at a time, but not onto the rug."
    :basket => "You're in the laundry basket. It slides until it bumps into something."
    :door => "You're hanging from the door. It swings left and right, between the (·) marks."
  }
}

// The first rule is quoted. Any others are given by number, and lit up in the list of rules.
fn refusal(game: Game, broken: [Size]) -> Text {
  var text = "Nuh-uh! Rule {broken[0] + 1}: {game.rules[broken[0]].text()}!"
  for at in broken[1..] { text.add(" And rule {at + 1}!") }
  text
}

fn hint_text(hint: Hint) -> Text {
  step = match hint {
    :next(next) => next
    :back_up(count) =>
      return "I can't see a way from here. Take back {count.with_noun("step", "steps")}."
  }

  way = step.move.direction()
  if step.move is :toss(color, _) {
    return "toss the {color.name} cushion {way.name}. ({Int(color) + 1} then {way.arrow})"
  }

  "{step.trick?.name else "hop"} {way.name}. ({way.arrow})"
}

fn deal(game: Game) -> Text {
  latest = game.bought_off.size - 1
  "Mmm, your {snacks[latest]}. Deal. You can forget this one:\n{game.bought_off[latest].text()}."
}

fn deal_undone(game: Game) -> Text {
  rule = game.rules[game.rules.size - 1]
  "Fine, here's your {snacks[game.bought_off.size]}. This rule is back:\n{rule.text()}!"
}

fn objection_text(game: Game, objection: Objection) -> Text {
  match objection {
    :only_once => "Not again. I only trade back once in a game."
    :holds_no_snack => "Trade what back? I'm holding none of your snacks."
    :no_way => "No trade. I can't find a way across with that rule:\n{latest_bought(game)}."
    :broken(count) => {
      remedy = "Take back {count.with_noun("step", "steps")} first."
      "No trade. You've broken that rule on this crossing:\n{latest_bought(game)}. {remedy}"
    }
  }
}

fn latest_bought(game: Game) -> Text { game.bought_off[game.bought_off.size - 1].text() }

table complaint(trick: Trick) -> Str {
  :toss  => "you and those cushions"
  :scoot => "you love that stool"
  :swing => "you're not a monkey"
  :ride  => "that basket is not a boat"
}

fn review(game: Game, route: [Step], verdict: Verdict) -> Text {
  saved = "Fine, {animals[game.rescued - 1]} is safe."
  match verdict {
    :new_rule(rule, target) => {
      favorite = sister.favorites(route)[0]
      reason = if target == favorite {
        "But {complaint(target)}."
      } else {
        "I can't think how to stop the {favorite.doing}, but I saw you {target.doing} too."
      }

      "{saved} {reason}\nNEW RULE: {rule.text()}!"
    }
    :stumped => "{saved} And the new rule is... um... Ugh! I can't think of a fair one."
    :beaten => "{saved} That's all of them.\nYOU WIN, with {game.score().text()}. Tomorrow the CEILING is lava."
  }
}

pub fn standing_text(room: Room, standing: Standing) -> Text {
  if standing.is_new {
    "That's a new best for {room.title}!"
  } else {
    "Room's best: {standing.best.text()}."
  }
}

pub table saving_text(saving: Saving) -> Str {
  :saved         => ""
  :failed        => "But it wasn't saved."
  :unusable_file => "Scores aren't being saved."
}
