// Lost Above the Clouds: work out which mountain pass you're on from its skyline.
import cli
import io
import screen_io { ScreenIo }
import terminal
import extra/term_ui as ui
import ./app { App, fresh_seed }
import ./blocks
import ./view

// Work out which mountain pass you're on from its skyline.
data Options {
  seed: Int?,  // walk the trek with this number again
}

Options is cli.Cli {}

// How long the program has to finish after a signal such as SIGTERM.
const time_to_stop = 5s

// Takes over the terminal, runs the view until it ends, and then puts the terminal back.
fn run_on_screen(edit app: App) -> ui.Ending {
  medium = blocks.medium_for(terminal.palette(:output))
  (ending, received) = terminal.full_screen(time_to_stop, screen => with ScreenIo = screen.io() {
    options = ui.Options { uses_mouse: false, uses_alt: false }
    ui.run(edit app, options, (edit draft, edit provider) => with ui.View = edit provider {
      view.show(edit draft, medium)
    })
  })

  // If a signal stopped the program, it exits by that signal once main has returned.
  if received is some(signal) { Signals.exit_with_signal(signal) }
  ending
}

fn main() -> u8 {
  options = cli.read<Options>("lost") catch e { return cli.report(e) }
  var app = App(options.seed else fresh_seed())
  app.card = :help
  ending = run_on_screen(edit app) catch e {
    return io.report(1, "lost: can't use the terminal: {e}")
  }

  match ending {
    :quit => 0
    :interrupted => 130  // as a shell reports Ctrl-C
  }
}
