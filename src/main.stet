// oneblock FOLDER
//
// Plans a reduction print, in which one block is cut away between colors.
import cli
import colors
import io
import screen_io { ScreenIo }
import sockets
import terminal
import unix
import extra/term_ui as ui
import ./app { App }
import ./design { Design }
import ./design_file
import ./errands
import ./folder { Failure }
import ./harbor
import ./kept_guides { KeptGuides }
import ./saving { Saver }
import ./view

// Paints a picture, and plans how to print it from one block. The work is kept in FOLDER, and a new
// one starts with a sketch of a harbor.
data Options { folder: cli.File }

Options is cli.Cli { folder as "FOLDER" }

// A picture is only saved once the folder is ours, and what it held has been read without trouble.
claim before folder.save(_, _) { folder.reserve returned _ }
claim before folder.save(_, _) { folder.load returned _ }

// Each write comes after a fresh look at picture.json, which found nobody else's work there.
claim before folder.save(_, _) inside Saver.save { Saver.check returned _ }

claim before folder.save_guides(_, _, _) inside errands.write_guides {
  Saver.ensure_own_picture returned _
}

// Nothing else touches a file.
claim never uses files except [
  folder.reserve,
  folder.load,
  folder.save,
  folder.sync,
  folder.load_guides,
  folder.save_guides,
]

// How long the screen has to close after a signal such as SIGTERM.
const time_to_stop = 5s

type State { app: App, saver: Saver }

// The save comes before the report, since standard error may block.
fn wrap_up(edit state: State, path: Path) {
  // The screen has told of any earlier stroke.
  state.app.skipped = 0
  state.app.lift_pen()
  state.saver.save_at_exit(state.app, path) catch e {
    report_unpainted(state.app)
    fail e
  }

  report_unpainted(state.app)
}

fn report_unpainted(app: App) {
  if app.skipped_notice() is some(notice) { io.print_error(notice) }
  if app.easel.is_drawing() { io.print_error("An unfinished shape was left out.") }
}

// The colors are the picture and not a decoration, so they're sent even under NO_COLOR.
fn screen_options() -> ui.Options {
  palette: colors.ColorSupport = match terminal.palette(:output) {
    :true_color => :true_color
    else => :ansi256
  }

  ui.Options { palette, uses_mouse: false }
}

// Takes over the terminal, runs the view until it ends, and then puts the terminal back. Also
// returns the signal that stopped it, if one did.
fn run_on_screen(edit state: State, path: Path) -> (ui.Ending, unix.SignalKind?) {
  terminal.full_screen(time_to_stop, screen => with ScreenIo = screen.io() {
    ui.run(
      edit state,
      screen_options(),
      (edit draft, edit provider) => with ui.View = edit provider {
        // This comes first, so that a warning that it clears isn't drawn.
        draft.saver.autosave(edit draft.app, path)
        view.show(edit draft.app)
        if draft.app.errand.take() is some(errand) {
          errands.run(errand, edit draft.app, edit draft.saver, path)
        }
      },
    )
  })
}

fn run_and_save(edit state: State, path: Path) -> (ui.Ending, unix.SignalKind?) {
  // However the screen closes, there's a last save, and its failure isn't hidden.
  claim after run_on_screen(_, _) returned _ { Saver.save_at_exit called }
  claim after run_on_screen(_, _) failed { Saver.save_at_exit called }
  claim if succeeds { Saver.save_at_exit never failed }

  outcome = run_on_screen(edit state, path) catch e {
    wrap_up(edit state, path)
    fail Failure { message: "can't use the terminal: {e}" }
  }

  wrap_up(edit state, path)
  outcome
}

fn run(path: Path) -> ui.Ending {
  claim never uses run_on_screen except [run_and_save]
  claim if succeeds { Saver.save_at_exit never failed }

  _lock = folder.reserve(path)
  loaded = folder.load(path)
  app = App.new(loaded else Design.new(harbor.sketch()), folder.load_guides(path))
  var state = State { app, saver: Saver.new(loaded) }

  // The screen still gets these signals while it's open. After that, they'd cut the last save
  // short.
  (ending, received) =
    sockets.ignore_signals([:term, :hup, :int, :quit], () => run_and_save(edit state, path))

  // This takes the place of main's exit code, so it has to wait until the save has succeeded.
  if received is some(signal) { Signals.exit_with_signal(signal) }
  ending
}

fn main() -> u8 {
  options = cli.read<Options>("oneblock") catch e { return cli.report(e) }
  ending = run(options.folder.path()) catch failure {
    return io.report(1, "oneblock: {failure.message}")
  }

  match ending {
    :quit => 0
    :interrupted => 130  // as a shell reports Ctrl-C
  }
}
