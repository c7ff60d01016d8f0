// What the list of rooms and the ending know about his bests.
import ./game { Game }
import ./room { Room }
import ./scores { Bests, Score }

// How the latest win compares. `best` is the room's best, which is that win if `is_new`.
pub data Standing { best: Score, is_new: Bool }

pub type Scoreboard { bests: Bests, pub readonly standing: Standing? = none }

pub fn Scoreboard.new() -> Scoreboard { Scoreboard { bests: Bests.new() } }

pub fn Scoreboard.best(self, room: Room) -> Score? { @bests.get(room) }

pub fn Scoreboard.record_win(edit self, game: Game) {
  require game.is_won()

  is_new = game.score().beats(@best(game.room))
  @bests.record(game.room, game.score())
  @standing = Standing { best: @best(game.room) else panic("the win wasn't recorded"), is_new }
}
