// The file that keeps his bests, which several games may have open at once.
import io
import json
import ./scores { Bests }

// Five scores take well under a thousand bytes, so a longer file than this holds something else.
const max_bytes = 100_000

pub data NotScores {}

// A missing file means no bests yet.
fn decode(contents: [u8]?) -> Bests fails NotScores {
  saved = contents else return Bests.new()
  json.decode_saved<Bests>(saved) catch _ { fail NotScores {} }
}

// Returns none if the file can't be read, or doesn't hold scores.
pub fn load(file: Path) -> Bests? {
  decode(read(file)) catch _ { return none }
}

fn read(file: Path) -> List<u8>? {
  // Reading a pipe or a terminal would freeze the game.
  if io.stat(file) is some(found) and found.kind is not :file { fail NotScores {} }
  io.read(file, max_bytes) catch io.Error { reason: :missing, .. } { return none }
}

// Saves each of these wins that beats its room's best in the file. Returns the bests that the file
// held just before, which another game may have changed since they were loaded. It waits for
// another game's save however long that takes, since giving up would lose the win.
pub fn save(file: Path, wins: Bests) -> Bests {
  claim never uses files except [io.update]

  var held_before = Bests.new()
  io.update(file, max_bytes, f: contents => {
    held_before = decode(contents)
    with_wins(held_before, wins)
  })

  held_before
}

fn with_wins(found: Bests, wins: Bests) -> List<u8> {
  // What's written reads back as the bests that were found, with the wins recorded.
  claim json.try_decode<Bests>(result) == found.merged(wins)

  json.encode(found.merged(wins)).into_bytes()
}
