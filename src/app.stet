// The state of the interface, and what each key does to it.
import extra/tui { Key }
import ./game { Game, Hint, Verdict }
import ./room { Color, Direction }
import ./scene { Hitch, Move, Step }

pub type Mode =
  | crossing
  | aiming(Color)                          // He has picked a cushion, and the next arrow tosses it.
  | bargaining                             // The next key is the number of the rule to buy off.
  | reviewing(route: List<Step>, Verdict)  // She's going over the crossing that he just made.

// What came of the last key, which is shown until the next one.
pub type Notice =
  | blocked(Hitch)
  | refused(Step, broken: List<Size>)
  | hint(Hint)
  | traded
  | no_snacks
  | no_rules

pub data App {
  game: Game,
  mode: Mode = :crossing,
  notice: Notice? = none,
  is_reading_help: Bool = true,
  is_asked_to_quit: Bool = false,
  has_quit: Bool = false,
}

pub fn App.new(seed: Int) -> App { App { game: Game.new(seed) } }

table direction_for(key: Key) -> Direction? {
  :left or :char('h')  => :left
  :down or :char('j')  => :down
  :up or :char('k')    => :up
  :right or :char('l') => :right
  else                 => none
}

table cushion_for(key: Key) -> Color? {
  :char('1') or :char('b') => :blue
  :char('2') or :char('g') => :green
  :char('3') or :char('y') => :yellow
  else                     => none
}

pub fn App.press(edit self, key: Key) {
  @notice = none
  if replace(edit @is_asked_to_quit, false) {
    @has_quit = key == :char('q')
  } else if key == :char('q') {
    // Nothing is saved, and q is close to the cushions' keys, so it asks if there's much to lose.
    @has_quit = @game.rescued == 0 or @game.is_won()
    @is_asked_to_quit = not @has_quit
  } else if @is_reading_help or key == :char('?') {
    @is_reading_help = not @is_reading_help
  } else {
    @press_in_game(key)
  }
}

fn App.press_in_game(edit self, key: Key) {
  match @mode {
    :crossing => @press_while_crossing(key)
    :aiming(color) => @press_while_aiming(key, color)
    :bargaining => @press_while_bargaining(key)
    // An arrow that's still held down mustn't skip what she has to say.
    :reviewing(_, _) => if key is :enter | :char(' ') {
      if @game.is_won() { @game = @game.rematch() }
      @mode = :crossing
    }
  }
}

fn App.press_while_crossing(edit self, key: Key) {
  if direction_for(key) is some(direction) { return @play(:go(direction)) }
  if cushion_for(key) is some(color) { return @aim(color) }
  match key {
    :char('u') | :backspace => _ = @game.undo()
    :char('r') => @game.restart_crossing()
    :char('s') => @offer_snack()
    :char('t') => @notice = :hint(@game.hint())
    else => {}
  }
}

// Any key but an arrow or another cushion's puts the cushion down again.
fn App.press_while_aiming(edit self, key: Key, color: Color) {
  @mode = :crossing
  if direction_for(key) is some(direction) { return @play(:toss(color, direction)) }
  if cushion_for(key) is some(other) and other != color { @aim(other) }
}

fn App.aim(edit self, color: Color) {
  if @game.scene().cushion(color) is none {
    @mode = :aiming(color)
  } else {
    @notice = :blocked(:already_tossed)
  }
}

fn App.offer_snack(edit self) {
  if @game.snacks_left() == 0 {
    @notice = :no_snacks
  } else if @game.rules.is_empty() {
    @notice = :no_rules
  } else {
    @mode = :bargaining
  }
}

// Any key but a rule's number calls the bargain off.
fn App.press_while_bargaining(edit self, key: Key) {
  @mode = :crossing
  :char(typed) = key else return
  number = typed.to_digit(10) else return
  if number >= 1 and @game.bargain(number - 1) { @notice = :traded }
}

fn App.play(edit self, move: Move) {
  match @game.play(move) {
    :blocked(hitch) => @notice = :blocked(hitch)
    :breaks(step, broken) => @notice = :refused(step, broken)
    :moved => if @game.scene().has_arrived() {
      taken = @game.route
      @mode = :reviewing(taken, @game.rescue())
    }
  }
}
