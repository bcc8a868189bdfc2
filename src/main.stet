// oneblock
//
// Plans a reduction print, in which one block is cut away between colors.
import cli
import colors
import io
import screen_io { ScreenIo }
import terminal
import extra/term_ui as ui
import ./app { App }
import ./design { Design }
import ./harbor
import ./view

// Paints a picture, and plans how to print it from one block.
data Options is cli.Cli {}

// How long the program has to finish after a signal such as SIGTERM.
const time_to_stop = 5s

// The colors are the picture and not a decoration, so they're sent even under NO_COLOR.
fn screen_options() -> ui.Options {
  palette: colors.ColorSupport = if terminal.palette(:output) is :true_color {
    :true_color
  } else {
    :ansi256
  }

  ui.Options { palette, uses_mouse: false, uses_alt: false }
}

// Takes over the terminal, runs the view until it ends, and then puts the terminal back.
fn run_on_screen(edit app: App) -> ui.Ending {
  (ending, received) = terminal.full_screen(time_to_stop, screen => with ScreenIo = screen.io() {
    ui.run(edit app, screen_options(), (edit draft, edit provider) => with ui.View = edit provider {
      view.show(edit draft)
    })
  })

  // If a signal stopped the program, it exits by that signal once main has returned.
  if received is some(signal) { Signals.exit_with_signal(signal) }
  ending
}

fn main() -> u8 {
  _ = cli.read<Options>("oneblock") catch e { return cli.report(e) }
  var app = App.new(Design.new(harbor.sketch()))
  ending = run_on_screen(edit app) catch e {
    return io.report(1, "oneblock: can't use the terminal: {e}")
  }

  // Save the user's work however it ended, but act on what they chose only after a quit.
  match ending {
    :quit => 0
    :interrupted => 130  // as a shell reports Ctrl-C
  }
}
