// oneblock FOLDER
//
// Plans a reduction print, in which one block is cut away between colors.
import cli
import io
import sockets
import unix
import extra/term_ui as ui
import ./app { App }
import ./design { Design }
import ./errands
import ./folder { Failure }
import ./harbor
import ./saving { Saver }
import ./window { Window }

// Paints a picture, and plans how to print it from one block. The work is kept in FOLDER, and a new
// one starts with a sketch of a harbor.
data Options { folder: cli.File }

Options is cli.Cli { folder as "FOLDER" }

// A picture is only saved once the folder is ours, and what it held has been read without trouble.
claim before folder.save(_, _) { folder.reserve returned _ }
claim before folder.save(_, _) { folder.load returned _ }

// Each write comes after a fresh look at picture.json, which found nobody else's work there.
claim before folder.save(_, _) inside Saver.save { Saver.check returned _ }

claim before folder.save_guides(_, _, _) inside errands.write_guides {
  Saver.ensure_own_picture returned _
}

// Nothing else touches a file.
claim never uses files except [
  folder.reserve,
  folder.load,
  folder.save,
  folder.sync,
  folder.load_guides,
  folder.save_guides,
]

// The save comes before the report, since standard error may block.
fn wrap_up(edit window: Window, path: Path) {
  window.app.prepare_to_stop()
  window.saver.save_at_exit(window.app, path) catch e {
    print_answers(window.app)
    fail e
  }

  print_answers(window.app)
}

fn print_answers(app: App) {
  for answer in app.answers { io.print_error(answer.words()) }
}

fn run_and_save(edit window: Window, path: Path) -> (ui.Ending, unix.SignalKind?) {
  // However the screen closes, there's a last save, and its failure isn't hidden.
  claim after Window.run(_, _) returned _ { Saver.save_at_exit called }
  claim after Window.run(_, _) failed { Saver.save_at_exit called }
  claim if succeeds { Saver.save_at_exit never failed }

  outcome = window.run(path) catch e {
    wrap_up(edit window, path)
    fail Failure { message: "can't use the terminal: {e}" }
  }

  wrap_up(edit window, path)
  outcome
}

fn run(path: Path) -> ui.Ending {
  claim never uses Window.run except [run_and_save]
  claim if succeeds { Saver.save_at_exit never failed }

  _lock = folder.reserve(path)
  loaded = folder.load(path)
  app = App.new(loaded else Design.new(harbor.sketch()), folder.load_guides(path))
  var window = Window { app, saver: Saver.new(loaded) }

  // The screen still gets these signals while it's open. After that, they'd cut the last save
  // short.
  (ending, received) =
    sockets.ignore_signals([:term, :hup, :int, :quit], () => run_and_save(edit window, path))

  // This takes the place of main's exit code, so it has to wait until the save has succeeded.
  if received is some(signal) { Signals.exit_with_signal(signal) }
  ending
}

fn main() -> u8 {
  options = cli.read<Options>("oneblock") catch e { return cli.report(e) }
  ending = run(options.folder.path()) catch failure {
    return io.report(1, "oneblock: {failure.message}")
  }

  match ending {
    :quit => 0
    :interrupted => 130  // as a shell reports Ctrl-C
  }
}
