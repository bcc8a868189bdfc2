// Runs the view on the terminal, with the saving and the errands that it needs.
import colors
import screen_io { ScreenIo }
import terminal
import unix
import extra/term_ui as ui
import ./app { App }
import ./errands
import ./saving { Saver }
import ./view

// How long the screen has to close after a signal such as SIGTERM.
const time_to_stop = 5s

// All that an event may change. If one panics, this is put back as it was.
pub data Window { app: App, saver: Saver }

// Takes over the terminal, runs the view until it ends, and then puts the terminal back. Also
// returns the signal that stopped it, if one did.
pub fn Window.run(edit self, path: Path) -> (ui.Ending, unix.SignalKind?) {
  terminal.full_screen(time_to_stop, screen => with ScreenIo = screen.io() {
    ui.run(
      edit self,
      screen_options(),
      (edit draft, edit provider) => with ui.View = edit provider { draft.show(path) },
    )
  })
}

fn Window.show(edit self, path: Path) {
  // This comes first, so that a warning that it clears isn't drawn.
  @saver.autosave(edit @app, path)
  view.show(edit @app)
  if @app.errand.take() is some(errand) { errands.run(errand, edit @app, edit @saver, path) }
}

// The colors are the picture and not a decoration, so they're sent even under NO_COLOR.
fn screen_options() -> ui.Options {
  palette: colors.ColorSupport = match terminal.palette(:output) {
    :true_color => :true_color
    else => :ansi256
  }

  ui.Options { palette, uses_mouse: false }
}
