// Holds down every key, in each place where the game has to think hard. The first press may be
// slow, but the repeats mustn't be, or they pile up in front of his next key.
import extra/tui { Key }
import /src/app { App }
import /src/room { Room }
import /src/speech { speech }

// On Friday with --seed 425, her search for a way to trade back after these runs to its bound.
pub const to_slowest_refusal = [
  "klljjllblgjyll", "s1klljjllbjglyll", "klljjllblyjgll", "klljjbhjllllllll", "klljjbhjlllllylgll",
  "klljjhkljjlkhjll", "s2klljjllblyjgll ",
].join(" ")

// On Friday with --seed 146, these lead to one of the slowest dead ends that wandering has found.
pub const to_slowest_dead_end = [
  "klljjllblgjyll", "klljjllblyjgll", "klljjbhjllllllll", "klljjhkljjlkhjll", "klljjhkljjllllllll",
  "jkklljjhjkkjjkljjhlkglkjk",
].join(" ")

// On Thursday with --seed 20, the quick search runs to its bound after these, once she trades back.
const to_long_way =
  "kkbkhkhhhghyhh s1kkbkhkhhhghyhh khkhkkbkkhhyhghh khkhkkyljlkhkhh kkjhkhkkbkkhhyhghh "

fn after(room: Room, seed: Int, keys: Str) -> App {
  var app = App { ..App.new(seed, room), is_reading_help: false }
  for key in keys.chars { app.press(:char(key)) }
  app
}

fn main() {
  // Each place goes by what's said there.
  places = [
    ("I can't find a way", after(:friday, 425, "{to_slowest_refusal}w")),
    ("You've broken that rule", after(:thursday, 20, "{to_long_way}kkjhkkhjlkkkhkhw")),
    ("Take back 7 steps", after(:friday, 146, "{to_slowest_dead_end}t")),
    ("whispers: hop up", after(:thursday, 20, "{to_long_way}wt")),
  ]
  var keys: List<Key> = [:left, :right, :up, :down, :enter, :escape, :backspace]
  for byte in u8(' ')..='~' { keys.push(:char(Char(byte))) }

  for (words, place) in places {
    if not speech(place).text.contains(words) { panic("{speech(place).text} isn't {words}") }
    for key in keys {
      var app = copy place
      app.press(key)
      started = Clock.monotonic()
      for repeat in 1..=300 {
        app.press(key)
        if Clock.monotonic() - started > 2s {
          panic("after {words}, {repeat} repeats of {key} took 2 s")
        }
      }
    }
  }
}
