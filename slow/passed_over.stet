// Plays 80 games, and lists each trick that she passed over though a rule against it was fair.
//
//     stet build slow/passed_over.stet -o tmp/passed_over && tmp/passed_over
import /test/exhaustive

const games = 80

// The seeds of the games in which the only fair rules leave a way that her search misses, since it
// depends on just where a cushion lies. Any other game with a miss is a failure.
const known_misses: List<Int> = [29, 38]

fn main() -> u8 {
  var misses = List<Int>(), checked = 0
  for seed in 0..games {
    for spared in exhaustive.spared_tricks(seed) {
      checked += 1
      for rule in spared.fair_rules {
        Console.print("Seed {seed}, rescue {spared.rescue}: she missed “{rule.text()}”.")
        misses.push_unique(seed)
      }
    }
  }

  Console.print(
    "She passed over {checked} tricks, and missed a fair rule in {misses.size} of {games} games."
  )
  if misses == known_misses { 0 } else { 1 }
}
