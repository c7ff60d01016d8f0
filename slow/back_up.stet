// Wanders at random in each room, with and without rules, and asks for a hint. Checks each one that
// says to back up by trying every way on, and times them all.
//
//     stet build slow/back_up.stet -o tmp/back_up && tmp/back_up
import random
import /src/game { Game, animals }
import /src/room { Room }
import /src/search
import /test/exhaustive

const games = 40

data Tally { sent_back: Int = 0, wrong: Int = 0, slowest: Duration = 0s }

// Asks in a copy of the game, so that one hint doesn't help the next.
fn Tally.ask(edit self, take played: Game) {
  started = Clock.monotonic()
  hint = played.hint()
  @slowest = max(@slowest, Clock.monotonic() - started)
  :back_up(count) = hint else return
  @sent_back += 1
  if exhaustive.is_too_far_back(played, count) { @wrong += 1 }
}

// Returns whether fewer than 1 in 20 of the hints to back up were wrong.
fn check(room: Room, most_steps: Size) -> Bool {
  var tally = Tally {}
  for seed in 0..games {
    var played = Game.new(seed, room), rng = random.new(seed)
    for _ in 0..animals.size {
      for _ in 0..3 {
        exhaustive.wander(edit played, most_steps, edit rng)
        tally.ask(played)
      }

      played.restart_crossing()
      for step in search.quick(room, played.rules) else panic("there's no way across") {
        _ = played.play(step.move)
      }

      _ = played.rescue()
    }
  }

  Console.print(
    "On {room.title}, after up to {most_steps} steps, {tally.wrong} of {tally.sent_back} hints to back up were wrong. The slowest hint took {tally.slowest}."
  )
  20 * tally.wrong < tally.sent_back
}

fn main() -> u8 {
  results = [24, 500].flat_map(most_steps => Room.all.map(room => check(room, most_steps)))
  if results.all(is_right => is_right) { 0 } else { 1 }
}
