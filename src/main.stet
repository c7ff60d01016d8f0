// lava
//
// Plays Little Sister's Lava on the terminal.
import cli
import io
import screen_io { ScreenIo }
import settings
import terminal
import extra/term_ui as ui
import ./app { App }
import ./room { Room, RoomNumber }
import ./view

// Cross the living room without touching the floor, or breaking your sister's rules.
data Options {
  seed: Int?,            // the same seed and the same moves get the same rules
  room: RoomNumber = 1,  // the room to start in, from 1 for Monday to 5 for Friday
  scores: cli.File?,     // where to keep the best scores, in place of ~/.little-sisters-lava
}

Options is cli.Cli {
  seed as "--seed N"
  room as "--room N"
  scores as "--scores PATH"
}

// Nothing but a win writes to a file.
claim never uses files except [files.read, App.press_and_keep_score]

// How long the program has to finish after a signal such as SIGTERM.
const time_to_stop = 5s

// Takes over the terminal, runs the view until it ends, and then puts the terminal back.
fn run_on_screen(edit app: App, scores_file: Path?) -> ui.Ending {
  // The game has no Alt keys, and an Esc mustn't be lost when another key comes right behind it.
  options = ui.Options { uses_alt: false }
  (ending, received) = terminal.full_screen(time_to_stop, screen => with ScreenIo = screen.io() {
    ui.run(edit app, options, (edit draft, edit provider) => with ui.View = edit provider {
      view.show(edit draft, ScreenIo.size(), ScreenIo.palette(), scores_file)
    })
  })

  // If a signal stopped the program, it exits by that signal once main has returned.
  if received is some(signal) { Signals.exit_with_signal(signal) }
  ending
}

// Without a home folder he can still play, but his scores aren't saved.
fn scores_at_home() -> Path? {
  settings.path("HOME/.little-sisters-lava") catch _ { none }
}

pub fn main() -> u8 {
  options = cli.read<Options>("lava") catch e { return cli.report(e) }
  var app = App.new(options.seed else Random.below(1_000_000), Room.numbered(options.room))
  scores_file = options.scores?.path() else scores_at_home()
  ending = run_on_screen(edit app, scores_file) catch e {
    return io.report(1, "lava: can't use the terminal: {e}")
  }

  match ending {
    :quit => 0
    :interrupted => 130  // as a shell reports Ctrl-C
  }
}
