// Lays out the screen, and passes the keys to the app.
import colors { ColorSupport }
import extra/term_ui as ui
import extra/tui { Frame, Run, Style }
import ./app { App, Mode }
import ./board
import ./game { animals }
import ./room { Color, Room }
import ./route
import ./scene { Step, Trick }
import ./sister
import ./speech { saving_text, speech, standing_text }

const width = 80
const height = 24
const beat = 400ms

const status_row = board.height + 1
const speech_row = status_row + 2
const rules_column = board.width + 1

const plain = Style {}
const faint = Style { dim: true }
const strong = Style { bold: true }
const hers = Style { color: :magenta, bold: true }

const help = """
  The floor is lava, and so is the rug. Carry eight stuffed animals from the
  sofa to the stairs, one at a time.
  Arrows   Hop onto whatever is next to you. With only lava ahead:
  or hjkl    the stool SCOOTS one square, but not onto the rug,
             the door SWINGS left and right about its post,
             and you RIDE the laundry basket, \\###/, until it bumps.
  1 2 3    Pick a cushion, then an arrow to TOSS it and hop on.
           Each can be tossed once in a crossing.

  Your sister counts the squares that you cross by each trick. After each
  rescue she makes a rule against the one you relied on most, and the rules
  pile up. She plays fair: there's always a way across. The letters b, g and y
  show each thing's color, since she has opinions about colors.

  s        Give up one of your three snacks to be rid of a rule.
  w        Trade back your latest snack for its rule, once in a game.
  t        Ask the animal for a hint.
  u  r     Undo a step, or restart the crossing. Both are free.
  m        List the rooms, one for each weekday, and start a new game in one.
           Each keeps your best win: the fewest hints, then the fewest steps,
           then the most snacks left. Only those bests are saved.
  """

// This runs again after every key or timer, so change the state only inside a handler.
// `window` is the terminal's size at this moment, which the canvas may not have caught up with.
pub fn show(edit app: App, window: (Int, Int), palette: ColorSupport, scores_file: Path?) {
  ui.on_event(event => {
    :key(key, :plain) = event else return false
    if fits(window) {
      app.press_and_keep_score(key, scores_file)
    } else {
      app.press_about_quitting(key)
    }

    if app.has_quit { ui.quit() }
    true
  })

  // The timer's only job is to make the view run again, so that the lava bubbles.
  _ = ui.every("lava", beat)
  beats = ui.elapsed().ms() / beat.ms()
  ui.canvas((edit frame) => {
    if fits((frame.columns, frame.rows)) {
      frame.put_frame(
        (frame.columns - width) / 2,
        (frame.rows - height) / 2,
        draw(app, beats, palette),
      )
    } else {
      draw_too_small(edit frame, app)
    }
  })
}

fn fits(size: (Int, Int)) -> Bool { size.0 >= width and size.1 >= height }

fn draw_too_small(edit frame: Frame, app: App) {
  var row = 0
  if app.front() is :quit_question { row = put_speech(edit frame, 0, 0, frame.columns, app) }
  request = "Please make the window at least {width} by {height}."
  _ = put_wrapped(edit frame, 0, row, frame.columns, request, plain)
}

fn draw(app: App, beats: Size, palette: ColorSupport) -> Frame {
  var frame = Frame.new((width, height))
  frame.put(1, height - 1, key_help(app), faint)
  frame.put(1, 0, "LITTLE SISTER'S LAVA", Style { color: :red, bold: true })
  if app.front() is :help {
    _ = put_wrapped(edit frame, 1, 2, width - 2, help, plain)
    return frame
  }

  // The question about quitting takes only the place of the speech, so the room or the list shows.
  draw_progress(edit frame, app)
  if app.room_list is none {
    draw_crossing(edit frame, app, beats, palette)
  } else {
    draw_room_list(edit frame, app)
  }

  _ = put_speech(edit frame, 1, speech_row + 1, board.width - 2, app)
  draw_rules(edit frame, app)
  frame
}

fn draw_crossing(edit frame: Frame, app: App, beats: Size, palette: ColorSupport) {
  frame.put_frame(0, 1, draw_room(app, beats, palette))
  steps = app.game.steps().with_noun("step", "steps")
  frame.put(3, 1, " {app.game.room.title}, {steps} ", strong)
  draw_cushions(edit frame, app)
  frame.append("   Snacks {app.game.snacks_left()}", plain)
  if not app.game.is_won() {
    draw_reliance(edit frame, shown_route(app))
  } else if app.scores.standing is some(standing) {
    frame.put(1, status_row + 1, standing_text(app.game.room, standing), strong)
    frame.put(1, status_row + 2, saving_text(standing.saving), strong)
  }
}

fn draw_room_list(edit frame: Frame, app: App) {
  frame.put(1, 2, "ROOMS          YOUR BEST", strong)
  for at, room in Room.all {
    row = 4 + 2 * at
    marker = if room == app.game.room { "▶" } else { " " }
    frame.put(1, row, "{marker} {room.number()} {room.title}", strong)
    frame.put(16, row, app.scores.best(room)?.text() else "not won yet", plain)
    if app.scores.saving(room) is :failed { frame.put(16, row + 1, "(not saved)", faint) }
  }

  if not app.scores.has_usable_file() { frame.put(1, 15, saving_text(:unusable_file), strong) }
}

fn shown_route(app: App) -> [Step] {
  if app.mode is :reviewing(taken, _) { taken } else { app.game.route }
}

fn draw_progress(edit frame: Frame, app: App) {
  rescued = app.game.rescued
  frame.put(23, 0, "●".repeat(rescued) + "○".repeat(animals.size - rescued), plain)
  if app.mode is :reviewing(_, _) {
    frame.append("  {animals[rescued - 1]} is safe!", strong)
  } else {
    frame.append("  Carrying {animals[rescued]}", plain)
  }
}

fn draw_room(app: App, beats: Size, palette: ColorSupport) -> Frame {
  taken = shown_route(app)
  var picture = board.draw(route.end_of(app.game.room, taken), beats, palette)
  if app.notice is some(:refused(step, _)) { board.cross_out(edit picture, step) }
  if app.mode is :reviewing(_, verdict) {
    board.draw_footprints(edit picture, taken)
    for step in taken {
      if verdict is :new_rule(rule, _) and rule.forbids(step) {
        board.cross_out(edit picture, step)
      }
    }
  }

  picture
}

fn draw_cushions(edit frame: Frame, app: App) {
  frame.put(1, status_row, "Cushions", plain)
  for number, color in Color.all {
    is_held = route.end_of(app.game.room, shown_route(app)).cushion(color) is none
    frame.append(if app.mode == :aiming(color) { " ▶" } else { "  " }, strong)
    frame.append(
      " {number + 1} {color.name} ",
      if is_held { board.solid(color) } else { Style { ..faint, strike: true } },
    )
  }
}

// Shows which trick she'll go after, if the crossing ends now.
fn draw_reliance(edit frame: Frame, taken: [Step]) {
  favorite = sister.favorites(taken).first()
  frame.put(1, status_row + 1, "She counts", plain)
  for trick in Trick.all {
    tally = "{trick.name} {sister.reliance(taken, trick)}"
    if trick == favorite {
      frame.append(" [{tally}]", hers)
    } else {
      frame.append("  {tally} ", faint)
    }
  }
}

// Returns how many rows it took.
fn put_speech(edit frame: Frame, column: Int, row: Int, columns: Size, app: App) -> Size {
  said = speech(app)
  (text, style) = if said.is_hers { ("“{said.text}”", hers) } else { (said.text, plain) }
  put_wrapped(edit frame, column, row, columns, text, style)
}

fn draw_rules(edit frame: Frame, app: App) {
  frame.put(rules_column, 0, "HER RULES", hers)
  if app.game.rules.is_empty() { frame.put(rules_column, 2, "None. Yet.", faint) }
  var row = 2
  for at, rule in app.game.rules {
    style = if is_lit(app, at) { Style { ..hers, reverse: true } } else { plain }
    frame.put(rules_column, row, "{at + 1}", hers)
    row += put_wrapped(
      edit frame,
      rules_column + 2,
      row,
      width - rules_column - 2,
      rule.text(),
      style,
    )
  }
}

// Whether the rule at this position is the one being talked about.
fn is_lit(app: App, at: Size) -> Bool {
  if app.notice is some(:refused(_, broken)) { return broken.has(at) }
  if app.notice is some(:traded_back) { return at == app.game.rules.size - 1 }
  app.mode is :reviewing(_, :new_rule(rule, _)) and app.game.rules[at] == rule
}

fn key_help(app: App) -> Str {
  match app.front() {
    :quit_question => "q quit  any other key to stay"
    :help => "Press any key to play"
    :room_list(:choosing) => "1-5 start a new game  Esc back to this one  ? help  q quit"
    :room_list(:confirming(_)) =>
      "The same number starts over  Esc back to this game  ? help  q quit"
    :game => key_help_in_game(app.mode)
  }
}

fn key_help_in_game(mode: Mode) -> Str {
  match mode {
    :crossing => "←↑↓→  1-3 toss  u undo  r restart  s bargain  t hint  m rooms  ? help  q quit"
    :aiming(_) => "←↑↓→ toss it  Esc keep it"
    :bargaining => "1-9 the rule to buy off  Esc keep the snack"
    :reviewing(_, :beaten) => "Enter play again  m rooms  q quit"
    :reviewing(_, _) => "Enter fetch the next animal  s bargain  m rooms  q quit"
  }
}

// Returns how many rows the text took.
fn put_wrapped(
  edit frame: Frame,
  column: Int,
  row: Int,
  columns: Size,
  text: Str,
  style: Style,
) -> Size {
  lines = tui.wrap([Run { text, style }], columns)
  for at, line in lines { frame.put_row(column, row + at, line) }
  lines.size
}
