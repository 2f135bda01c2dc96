// seam [--cliff NUMBER]
//
// Plays Follow the Lost Seam on the terminal until the player quits.
import cli
import io
import screen_io { ScreenIo }
import terminal
import extra/term_ui as ui
import ./app { App }
import ./view

// Follow one layer of rock through folds and faults, and dig for it under the grass.
data Options {
  cliff: u32?,  // play this cliff, and not a random one
}

Options is cli.Cli { cliff as "--cliff NUMBER" }

// A cliff that's picked at random has a number that's short enough to pass on.
const random_cliffs = 100_000

// How long the program has to finish after a signal such as SIGTERM.
const time_to_stop = 5s

// Takes over the terminal, runs the view until it ends, and then puts the terminal back.
fn run_on_screen(edit app: App) -> ui.Ending {
  (ending, received) = terminal.full_screen(time_to_stop, screen => with ScreenIo = screen.io() {
    app.medium = if ScreenIo.palette() is :ansi256 | :true_color { :paint } else { :ink }
    ui.run(
      edit app,
      ui.Options { uses_mouse: false },
      (edit draft, edit provider) => with ui.View = edit provider { view.show(edit draft) },
    )
  })

  // If a signal stopped the program, it exits by that signal once main has returned.
  if received is some(signal) { Signals.exit_with_signal(signal) }
  ending
}

fn main() -> u8 {
  options = cli.read<Options>("seam") catch e { return cli.report(e) }
  var app = App.new(options.cliff else u32(Random.below(random_cliffs)))
  app.shows_help = true
  ending = run_on_screen(edit app) catch e {
    return io.report(1, "seam: can't use the terminal: {e}")
  }

  match ending {
    :quit => 0
    :interrupted => 130  // as a shell reports Ctrl-C
  }
}
