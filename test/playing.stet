// Routes, keys and games that the tests in src/ share with the scripts here.
//
// A route is written with arrows, such as ">> b^", and `keys_for` gives the keys that play it. Keys
// are written as they're typed, with "\r" for Enter. In both, spaces are only for reading.
import /src/app { App }
import /src/game { Game }
import /src/room { Color, Direction, Room }
import /src/scene { Move }

// A hop, three scoots, two hops, two swings, two hops, two tosses and a hop.
pub const by_door = ">^^^>> >>>v bv g>>"

// A hop, two scoots, a hop, a toss, a hop, two rides and a hop.
pub const by_basket = ">v>v b>> >^>"

// A scoot, and three tosses, by way of the table and the pouf.
pub const by_table = ">> b> >>> g> > y> >"

pub const door_keys: Text = keys_for(moves(by_door))

// On Monday, with seed 19, these keys save Teddy in 9 steps, and she makes the rule below.
pub const long_ride_keys = "ll3l1j2ljlkl"
pub const no_long_rides = "No rides longer than 4 squares"

// On Thursday, with seed 20, these keys buy off "No swinging till you visit the chair", and she
// then makes four rules more. With that rule back, the quick search runs to its bound.
pub const five_rescues = [
  "kkbkhkhhhghyhh",
  "s1kkbkhkhhhghyhh",
  "khkhkkbkkhhyhghh",
  "khkhkkyljlkhkhh",
  "kkjhkhkkbkkhhyhghh",
].join("\r")

table direction_for(symbol: u8) -> Direction? {
  '>'  => :right
  '<'  => :left
  '^'  => :up
  'v'  => :down
  else => none
}

// Reads moves such as ">> b^", in which b, g or y tosses that cushion the way that follows.
pub fn moves(script: Str) -> List<Move> {
  var found = List<Move>(), aimed: Color? = none
  for symbol in script.bytes {
    if direction_for(symbol) is some(direction) {
      found.push(if aimed.take() is some(color) { :toss(color, direction) } else { :go(direction) })
    } else if symbol != ' ' {
      aimed = Color.all.first_where(color => color.name[0] == symbol) else panic("not a move")
    }
  }

  found
}

table letter_for(direction: Direction) -> Str {
  :left  => "h"
  :down  => "j"
  :up    => "k"
  :right => "l"
}

pub fn keys_for(route: [Move]) -> Text {
  var keys = ""
  for move in route {
    if move is :toss(color, _) { keys.add(color.name[..1]) }
    keys.add(letter_for(move.direction()))
  }

  keys
}

pub fn past_the_help(take game: Game) -> App { App { game, is_reading_help: false } }

pub fn new_game(seed: Int = 1, room: Room = :monday) -> App { past_the_help(Game.new(seed, room)) }

// Gives the keys straight to the app, so nothing is drawn, and no score is read or saved.
pub fn press_without_view(edit app: App, keys: Str) {
  for key in keys.replace(" ", "").chars {
    app.press(if key == '\r' { :enter } else { :char(key) })
  }
}
