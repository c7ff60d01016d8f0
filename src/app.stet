// The state of the interface, and what each key does to it.
import extra/tui { Key }
import ./game { Game, Objection, Verdict, is_traded_back, names_exactly }
import ./hints { Hint }
import ./room { Color, Direction, Room, RoomNumber }
import ./route { end_of }
import ./scene { Hitch, Move, Step }
import ./scoreboard { Scoreboard }

pub type Mode =
  | crossing
  | aiming(Color)                          // He has picked a cushion, and the next arrow tosses it.
  | bargaining                             // The next key is the number of the rule to buy off.
  | reviewing(route: List<Step>, Verdict)  // She's going over the crossing that he just made.

// What came of the last key, which is shown until the next one.
pub type Notice =
  | blocked(Hitch)
  | refused(Step, broken: List<Size>)
  | hint(Hint)
  | bargained
  | no_snacks
  | no_rules
  | traded_back
  | no_trade_back(Objection)

pub type RoomList = choosing | confirming(Room)

// Each of these covers the ones after it, which wait behind it as he left them.
pub type Layer = quit_question | help | room_list(RoomList) | game

pub data App {
  game: Game,
  scores: Scoreboard = Scoreboard.new(),
  mode: Mode = :crossing,
  notice: Notice? = none,
  room_list: RoomList? = none,
  is_reading_help: Bool = true,
  is_asked_to_quit: Bool = false,
  has_quit: Bool = false,
}

pub fn App.new(seed: Int, room: Room = :monday) -> App { App { game: Game.new(seed, room) } }

// The layer that takes the next key, and that the words on the screen are about.
pub fn App.front(self) -> Layer {
  if @is_asked_to_quit { return :quit_question }
  if @is_reading_help { return :help }
  if @room_list is some(list) { :room_list(list) } else { :game }
}

table direction_for(key: Key) -> Direction? {
  :left or :char('h')  => :left
  :down or :char('j')  => :down
  :up or :char('k')    => :up
  :right or :char('l') => :right
  else                 => none
}

table cushion_for(key: Key) -> Color? {
  :char('1') or :char('b') => :blue
  :char('2') or :char('g') => :green
  :char('3') or :char('y') => :yellow
  else                     => none
}

fn room_for(key: Key) -> Room? {
  :char(typed) = key else return none
  Room.numbered(try RoomNumber.of(try typed.to_digit(10)))
}

// Whether keys go to the game, and not to the help, the list of rooms or the question about
// quitting.
spec fn App.is_playing(self) -> Bool {
  not @is_reading_help and not @is_asked_to_quit and @room_list is none
}

// The number of the rule that this key would buy off, as it's shown in her list.
spec fn App.rule_chosen(self, key: Key) -> Int? {
  :char(typed) = key else return none
  number = Int(typed) - Int('0')
  if @is_playing() and @mode is :bargaining and 1 <= number <= @game.rules.size {
    number
  } else {
    none
  }
}

// Whether this key asks her to trade back.
spec fn App.asks_to_trade_back(self, key: Key) -> Bool {
  key == :char('w') and @is_playing() and match @mode {
    :crossing => true
    :reviewing(_, _) => not @game.is_won()
    :aiming(_) | :bargaining => false
  }
}

// The room in which this key starts a new game. With an animal safe in an unfinished game, only the
// number that she's asking about does.
spec fn App.starts_over_in(self, key: Key) -> Room? {
  if @is_reading_help or @is_asked_to_quit { return none }
  match @room_list {
    none => if @mode is :reviewing(_, _) and @game.is_won() and key is :enter | :char(' ') {
      @game.room
    } else {
      none
    }
    some(:choosing) => if 1 <= @game.rescued <= 7 { none } else { room_for(key) }
    some(:confirming(room)) => if room_for(key) == room { room } else { none }
  }
}

// The move that this key asks for.
spec fn App.move_chosen(self, key: Key) -> Move? {
  direction = try direction_for(key)
  if not @is_playing() { return none }
  match @mode {
    :crossing => :go(direction)
    :aiming(color) => :toss(color, direction)
    :bargaining | :reviewing(_, _) => none
  }
}

// Does what the key does. If that wins the game, the score is saved before the next key is taken.
// If it opens the list of rooms, the bests are read afresh, since another game may have changed
// them.
pub fn App.press_and_keep_score(edit self, key: Key, scores_file: Path?) {
  // A win is recorded once, by the key that saves the eighth animal, and no other key writes.
  claim Scoreboard.record_win.calls.size
    == if old @game.rescued < 8 and @game.rescued == 8 { 1 } else { 0 }
  claim never uses files except [files.read, Scoreboard.record_win]

  (was_won, was_listing) = (@game.is_won(), @room_list is not none)
  @press(key)
  if @game.is_won() and not was_won { @scores.record_win(@game, scores_file) }
  if @room_list is not none and not was_listing { @scores.reload(scores_file) }
}

pub fn App.press(edit self, key: Key) {
  // A rule's number buys off that very rule for one snack. No other key spends a snack, and none
  // gets one back unless she says that she has traded back.
  claim if (old self).rule_chosen(key) is some(number) and old @game.snacks_left() > 0 {
    @game.rules == (old @game.rules)[..number - 1] + (old @game.rules)[number..]
      and @game.bought_off == old @game.bought_off + [(old @game.rules)[number - 1]]
      and @game.route == old @game.route
  } else if (old self).starts_over_in(key) is some(room) {
    @game.is_fresh() and @game.room == room and @mode is :crossing and @room_list is none
  } else if @notice is not some(:traded_back) {
    @game.bought_off == old @game.bought_off and (old @game.rules).is_prefix_of(@game.rules)
  }

  // She trades back only when he asks, and only once in a game. He keeps his place, his steps and
  // his count of hints.
  claim if @notice is some(:traded_back) {
    (old self).asks_to_trade_back(key)
      and is_traded_back(old @game.rules, old @game.bought_off, @game.rules, @game.bought_off)
      and not old @game.has_traded_back
      and @game.has_traded_back
      and @game.route == old @game.route
      and @game.steps() == old @game.steps()
      and @game.hints.count == old @game.hints.count
  } else if (old self).starts_over_in(key) is none {
    @game.has_traded_back == old @game.has_traded_back
  }

  // When he asks, she either trades back, or gives a true reason and leaves the game as it was.
  claim if (old self).asks_to_trade_back(key) {
    @mode is :crossing and match @notice {
      some(:traded_back) => true
      some(:no_trade_back(objection)) =>
        (old @game).justifies(objection) and @game.is_same_but_for_last_search(old @game)
      else => false
    }
  }

  // Unless it starts a new game, a key that opens the list of rooms, or is pressed there, leaves
  // the game as it was.
  claim if (old @room_list is not none or @room_list is not none)
      and (old self).starts_over_in(key) is none {
    identical(@game, old @game) and @mode == old @mode
  }

  // Until he starts a new game, only a move changes how many animals are safe, and only a move or a
  // trade back adds a rule.
  claim if (old self).starts_over_in(key) is none and (old self).move_chosen(key) is none {
    @game.rescued == old @game.rescued
      and (@game.rules.size <= old @game.rules.size or @notice is some(:traded_back))
  }

  // A possible step is refused if it breaks a rule, and otherwise it's made.
  claim if (old self).move_chosen(key) is some(move) {
    match end_of(old @game.room, old @game.route).attempt(move) {
      :blocked(hitch) => @notice == :blocked(hitch) and identical(@game, old @game)
      :made(step) => if (old @game.rules).any(rule => rule.forbids(step)) {
        @notice is some(:refused(refused, _)) and refused == step
      } else if step.after.has_arrived() {
        @game.rescued == old @game.rescued + 1
          and @mode is :reviewing(taken, _)
          and taken == old @game.route + [step]
      } else {
        @game.rescued == old @game.rescued
          and @game.rules == old @game.rules
          and @game.route == old @game.route + [step]
      }
    }
  }

  // After a rescue, the verdict that's passed to the screen is what really happened.
  claim if @game.rescued > old @game.rescued {
    @mode is :reviewing(_, verdict) and match verdict {
      :new_rule(rule, _) => @game.rescued < 8 and @game.rules == old @game.rules + [rule]
      :stumped => @game.rescued < 8 and @game.rules == old @game.rules
      :beaten => @game.rescued == 8
    }
  }

  // A refusal that's on show names exactly the rules that its step breaks, and cost him nothing.
  claim if @notice is some(:refused(step, broken)) {
    not broken.is_empty()
      and names_exactly(broken, @game.rules, step)
      and identical(@game, old @game)
  }

  @notice = none
  match (@front(), key) {
    (:quit_question, _) | (_, :char('q')) => @press_about_quitting(key)
    (:help, _) => @is_reading_help = false
    (_, :char('?')) => @is_reading_help = true
    (:room_list(list), _) => @press_in_room_list(key, list)
    (:game, _) => @press_in_game(key)
  }
}

// Does only what the key has to do with quitting, which is all that it may do while he can't see
// the game.
pub fn App.press_about_quitting(edit self, key: Key) {
  // The game, the help and whatever is being said stay as they were.
  claim identical(self, App {
    ..old self,
    is_asked_to_quit: @is_asked_to_quit,
    has_quit: @has_quit,
  })

  // q quits or asks, and quits if it has asked. Any other key withdraws the question.
  claim if key == :char('q') {
    @has_quit or (@is_asked_to_quit and not old @is_asked_to_quit)
  } else {
    not @is_asked_to_quit and @has_quit == old @has_quit
  }

  was_asked = replace(edit @is_asked_to_quit, false)
  if key != :char('q') { return }

  // An unfinished game isn't saved, and q is close to the cushions' keys.
  @has_quit = was_asked or not @game.has_much_to_lose()
  @is_asked_to_quit = not @has_quit
}

// Any key closes the list, unless she has to ask.
fn App.press_in_room_list(edit self, key: Key, list: RoomList) {
  @room_list = none
  room = room_for(key) else return
  match list {
    :choosing if @game.has_much_to_lose() => @room_list = :confirming(room)
    :choosing => @start_over(room)
    :confirming(asked) => if room == asked { @start_over(room) }
  }
}

fn App.start_over(edit self, room: Room) {
  @game = @game.rematch(room)
  @mode = :crossing
}

fn App.press_in_game(edit self, key: Key) {
  match @mode {
    :crossing => @press_while_crossing(key)
    :aiming(color) => @press_while_aiming(key, color)
    :bargaining => @press_while_bargaining(key)
    :reviewing(_, _) => @press_while_reviewing(key)
  }
}

// An arrow that's still held down mustn't skip what she has to say.
fn App.press_while_reviewing(edit self, key: Key) {
  match key {
    :enter | :char(' ') => if @game.is_won() { @start_over(@game.room) } else { @mode = :crossing }
    :char('m') => @room_list = :choosing
    :char('s') if not @game.is_won() => {
      @mode = :crossing
      @offer_snack()
    }
    :char('w') if not @game.is_won() => {
      @mode = :crossing
      @ask_to_trade_back()
    }
    else => {}
  }
}

fn App.press_while_crossing(edit self, key: Key) {
  if direction_for(key) is some(direction) { return @play(:go(direction)) }
  if cushion_for(key) is some(color) { return @aim(color) }
  match key {
    :char('u') | :backspace => _ = @game.undo()
    :char('r') => @game.restart_crossing()
    :char('s') => @offer_snack()
    :char('w') => @ask_to_trade_back()
    :char('m') => @room_list = :choosing
    :char('t') => @notice = :hint(@game.hint())
    else => {}
  }
}

// Any key but an arrow or another cushion's puts the cushion down again.
fn App.press_while_aiming(edit self, key: Key, color: Color) {
  @mode = :crossing
  if direction_for(key) is some(direction) { return @play(:toss(color, direction)) }
  if cushion_for(key) is some(other) and other != color { @aim(other) }
}

fn App.aim(edit self, color: Color) {
  if @game.scene().cushion(color) is none {
    @mode = :aiming(color)
  } else {
    @notice = :blocked(:already_tossed)
  }
}

fn App.offer_snack(edit self) {
  if @game.snacks_left() == 0 {
    @notice = :no_snacks
  } else if @game.rules.is_empty() {
    @notice = :no_rules
  } else {
    @mode = :bargaining
  }
}

// Any key but a rule's number calls the bargain off.
fn App.press_while_bargaining(edit self, key: Key) {
  @mode = :crossing
  :char(typed) = key else return
  number = typed.to_digit(10) else return
  if number >= 1 and @game.bargain(number - 1) { @notice = :bargained }
}

fn App.ask_to_trade_back(edit self) {
  @notice = if @game.trade_back() is some(objection) {
    :no_trade_back(objection)
  } else {
    :traded_back
  }
}

fn App.play(edit self, move: Move) {
  match @game.play(move) {
    :blocked(hitch) => @notice = :blocked(hitch)
    :breaks(step, broken) => @notice = :refused(step, broken)
    :moved => if @game.scene().has_arrived() {
      taken = @game.route
      @mode = :reviewing(taken, @game.rescue())
    }
  }
}
