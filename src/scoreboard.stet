// What the list of rooms and the ending know about his bests. Wherever a `file` is none, he has no
// home folder to keep one in.
import ./game { Game }
import ./room { Room }
import ./score_file
import ./scores { Bests, Score }

// What became of a room's best. A file is unusable if it can't be read or doesn't hold scores, or
// if there's nowhere to keep one. One that's merely missing is usable, and holds no bests yet.
pub type Saving = saved | failed | unusable_file

// How the latest win compares. `best` is the room's best, which is that win if `is_new`.
pub data Standing { best: Score, is_new: Bool, saving: Saving }

pub type Scoreboard {
  saved: Bests? = none,          // What the file held when it was last read, if it was usable.
  unsaved: Bests = Bests.new(),  // His wins that haven't reached the file.
  pub readonly standing: Standing? = none,
}

pub fn Scoreboard.new() -> Scoreboard { Scoreboard {} }

pub fn Scoreboard.best(self, room: Room) -> Score? {
  if @is_unsaved(room) { @unsaved.get(room) } else { @saved?.get(room) }
}

// Whether this room's best would be lost if he quit now.
fn Scoreboard.is_unsaved(self, room: Room) -> Bool {
  @unsaved.get(room) is some(score) and score.beats(@saved?.get(room))
}

pub fn Scoreboard.has_usable_file(self) -> Bool { @saved is not none }

pub fn Scoreboard.reload(edit self, file: Path?) {
  @saved = if file is some(path) { score_file.load(path) } else { none }
}

spec fn has_only(wins: Bests, earlier: Bests, game: Game) -> Bool {
  game.is_won() and every room: Room {
    wins.get(room) == earlier.get(room) or (room == game.room and wins.get(room) == game.score())
  }
}

// Saves this win if it's a best, along with any earlier ones that couldn't be saved.
pub fn Scoreboard.record_win(edit self, game: Game, file: Path?) {
  require game.is_won()

  // It saves no score but this game's, under its own room, and his earlier unsaved wins.
  claim before score_file.save(_, wins) { has_only(wins, old @unsaved, game) }
  claim @unsaved == Bests.new() or has_only(@unsaved, old @unsaved, game)

  // The ending calls it a new best only if it's the best, and otherwise gives one that's no worse.
  claim @standing is some(standing)
    and standing.best == @best(game.room)
    and if standing.is_new {
      standing.best == game.score()
    } else {
      not game.score().beats(standing.best)
    }

  // A new best passes for saved only if the save succeeded.
  claim if @standing is some(Standing { is_new: true, saving: :saved, .. }) {
    score_file.save returned _
  }

  (room, score) = (game.room, game.score())
  earlier_wins = @unsaved
  var wins = copy earlier_wins
  wins.record(room, score)

  SaveAttempt { held_before, is_saved } = try_to_save(file, wins)
  @saved = if is_saved { held_before?.merged(wins) } else { held_before }
  @unsaved = if is_saved { Bests.new() } else { wins }

  // A new best beats both the file's, which may be another game's, and his own that wasn't saved.
  is_new = score.beats(held_before?.get(room)) and score.beats(earlier_wins.get(room))
  best = @best(room) else panic("the win wasn't recorded")
  @standing = Standing { best, is_new, saving: @saving(room) }
}

// `held_before` has the bests that were in the file just before, and is none if it's unusable.
data SaveAttempt { held_before: Bests?, is_saved: Bool = false }

fn try_to_save(file: Path?, wins: Bests) -> SaveAttempt {
  path = file else return SaveAttempt { held_before: none }

  // Loading it first keeps the save away from an unusable file, such as a pipe.
  loaded = score_file.load(path) else return SaveAttempt { held_before: none }
  held_before = score_file.save(path, wins) catch _ { return SaveAttempt { held_before: loaded } }
  SaveAttempt { held_before, is_saved: true }
}

pub fn Scoreboard.saving(self, room: Room) -> Saving {
  if not @has_usable_file() { :unusable_file } else if @is_unsaved(room) { :failed } else { :saved }
}
