// Plays games in each room, and lists each trick that she passed over though a rule against it was
// fair.
//
//     stet build slow/passed_over.stet -o tmp/passed_over && tmp/passed_over
import /src/room { Room }
import /test/exhaustive

// How many games to play, and the seeds of those in which the only fair rules leave a way that the
// quick search misses, since it depends on just where a cushion lies. Any other miss is a failure.
table sample(room: Room) -> (Int, List<Int>) {
  :monday                 => (80, [29, 38])
  :tuesday                => (20, [1, 10, 11, 19])
  :wednesday or :thursday => (20, [])
  :friday                 => (20, [0, 3, 7, 10, 13, 14, 16, 17])
}

// Returns whether she missed a fair rule in just the games where she's known to.
fn check(room: Room) -> Bool {
  (games, known_misses) = sample(room)
  var misses = List<Int>(), checked = 0
  for seed in 0..games {
    for spared in exhaustive.spared_tricks(seed, room) {
      checked += 1
      for rule in spared.fair_rules {
        Console.print("Seed {seed}, rescue {spared.rescue}: she missed “{rule.text()}”.")
        misses.push_unique(seed)
      }
    }
  }

  Console.print(
    "On {room.title} she passed over {checked} tricks, and missed a fair rule in {misses.size} of {games} games."
  )
  misses == known_misses
}

fn main() -> u8 {
  results = Room.all.map(check)
  if results.all(is_as_known => is_as_known) { 0 } else { 1 }
}
