// Plays games with bargains in each room, and tries trading back after every later rescue. Checks
// each refusal by trying every way across, and times her answers.
//
//     stet build slow/trade_back.stet -o tmp/trade_back && tmp/trade_back
import random
import /src/game { Game, animals }
import /src/room { Room }
import /test/exhaustive

const games = 200

data Tally { asked: Int = 0, refused: Int = 0, missed: Int = 0, slowest: Duration = 0s }

fn cross_by_hints(edit played: Game) {
  while not played.scene().has_arrived() {
    :next(step) = played.hint() else panic("the hints lost their way")
    _ = played.play(step.move)
  }

  _ = played.rescue()
}

// Trades back in a copy of the game, so that he can ask again after the next rescue.
fn Tally.try_trading_back(edit self, take played: Game) {
  started = Clock.monotonic()
  objection = played.trade_back()
  @slowest = max(@slowest, Clock.monotonic() - started)
  @asked += 1
  if objection is none { return }
  if objection != :no_way { panic("she had no other reason to refuse") }

  @refused += 1
  all_rules = copy played.rules + played.bought_off.last_items(1)
  if exhaustive.can_cross(all_rules, played.room) { @missed += 1 }
}

// Returns whether she never missed a way.
fn check(room: Room) -> Bool {
  var tally = Tally {}
  for seed in 0..games {
    var played = Game.new(seed, room), rng = random.new(seed)
    for rescue in 1..animals.size {
      cross_by_hints(edit played)
      if not played.bought_off.is_empty() { tally.try_trading_back(played) }
      if not played.rules.is_empty() and (rescue == 1 + seed % 5 or rng.below(8) == 0) {
        _ = played.bargain(rng.below(played.rules.size))
      }
    }
  }

  Console.print(
    "On {room.title} she refused {tally.refused} of {tally.asked}, and missed a way in {tally.missed}. Her slowest answer took {tally.slowest}."
  )
  tally.missed == 0
}

fn main() -> u8 {
  results = Room.all.map(check)
  if results.all(is_right => is_right) { 0 } else { 1 }
}
