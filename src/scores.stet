// The score of a win, and the best in each room.
import json { Json }
import ./room { Room }

pub type SnacksLeft = Int where 0 <= it <= 3

pub data Score { hints: Size, steps: Size, snacks_left: SnacksLeft }

// Whether this score would replace a room's best. Any score beats none.
pub fn Score.beats(self, best: Score?) -> Bool {
  // Fewer hints is better, then fewer steps, then more snacks. A tie isn't.
  claim result
    == if best is some(other) {
      if @hints != other.hints {
        @hints < other.hints
      } else if @steps != other.steps {
        @steps < other.steps
      } else {
        @snacks_left > other.snacks_left
      }
    } else {
      true
    }

  @rank() < (best else return true).rank()
}

fn Score.rank(self) -> (Int, Int, Int) { (@hints, @steps, -@snacks_left) }

pub fn Score.text(self) -> Text {
  hints = @hints.with_noun("hint", "hints")
  steps = @steps.with_noun("step", "steps")
  "{hints}, {steps} and {@snacks_left.with_noun("snack", "snacks")} left"
}

// The field has no default, so that another program's JSON isn't taken for a file with no bests.
pub type Bests { by_room: Map<Room, Score> }

pub Bests is Json {
  is_saved = true
  by_room as "bests"
}

pub fn Bests.new() -> Bests {
  claim every room: Room { result.get(room) is none }

  Bests { by_room: Map() }
}

pub fn Bests.get(self, room: Room) -> Score? { @by_room.get(room) }

pub fn Bests.record(edit self, room: Room, score: Score) {
  // Only a better score replaces a best, and only in its own room.
  claim every other: Room {
    @get(other)
      == if other == room and score.beats((old self).get(room)) {
        score
      } else {
        (old self).get(other)
      }
  }

  if score.beats(@get(room)) { @by_room.put(room, score) }
}

// These bests, with each of the wins recorded.
pub fn Bests.merged(self, wins: Bests) -> Bests {
  claim every room: Room {
    result.get(room)
      == if wins.get(room) is some(win) and win.beats(@get(room)) { win } else { @get(room) }
  }

  // No best is lost or made worse, whatever the wins are.
  claim every room: Room {
    if @get(room) is some(best) { result.get(room) is some(now) and not best.beats(now) }
  }

  var merged = copy self
  for room, score in wins.by_room { merged.record(room, score) }
  merged
}
