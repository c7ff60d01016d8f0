// Holds down every key, in each place where the game has to think hard. The first press may be
// slow, but the repeats mustn't be, or they pile up in front of his next key.
import extra/tui { Key }
import /src/room { Room }
import /src/speech { speech }
import ./playing { five_rescues, new_game, press_without_view }

// On Friday with --seed 425, the careful search for a trade back after these runs to its bound.
pub const to_slowest_refusal = [
  "klljjllblgjyll", "s1klljjllbjglyll", "klljjllblyjgll", "klljjbhjllllllll", "klljjbhjlllllylgll",
  "klljjhkljjlkhjll", "s2klljjllblyjgll\r",
].join("\r")

// On Friday with --seed 146, these lead to one of the slowest dead ends that wandering has found.
pub const to_slowest_dead_end = [
  "klljjllblgjyll", "klljjllblyjgll", "klljjbhjllllllll", "klljjhkljjlkhjll", "klljjhkljjllllllll",
  "jkklljjhjkkjjkljjhlkglkjk",
].join("\r")

fn main() {
  // Each place goes by what's said there.
  places: List<(Text, Room, Int, Text)> = [
    ("I can't find a way", :friday, 425, "{to_slowest_refusal}w"),
    ("You've broken that rule", :thursday, 20, "{five_rescues}\rkkjhkkhjlkkkhkhw"),
    ("Take back 7 steps", :friday, 146, "{to_slowest_dead_end}t"),
    ("whispers: hop up", :thursday, 20, "{five_rescues}\rwt"),
  ]
  var keys: List<Key> = [:left, :right, :up, :down, :enter, :escape, :backspace]
  for byte in u8(' ')..='~' { keys.push(:char(Char(byte))) }

  for (words, room, seed, keys_there) in places {
    var place = new_game(seed, room)
    press_without_view(edit place, keys_there)
    if not speech(place).text.contains(words) { panic("{speech(place).text} isn't {words}") }
    for key in keys {
      var app = copy place
      app.press(key)
      started = Clock.monotonic()
      for repeat in 1..=300 {
        app.press(key)
        if Clock.monotonic() - started > 2s {
          panic("after {words}, {repeat} repeats of {key} took 2 s")
        }
      }
    }
  }
}
