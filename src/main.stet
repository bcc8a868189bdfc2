// oneblock FOLDER
//
// Plans a reduction print, in which one block is cut away between colors.
import cli
import colors
import io
import screen_io { ScreenIo }
import sockets
import terminal
import unix
import extra/term_ui as ui
import ./app { App }
import ./design { Design }
import ./design_file
import ./folder { Failure }
import ./harbor
import ./kept_guides { KeptGuides }
import ./view

// Paints a picture, and plans how to print it from one block. The work is kept in FOLDER, and a new
// one starts with a sketch of a harbor.
data Options { folder: cli.File }

Options is cli.Cli { folder as "FOLDER" }

// A picture is only saved once the folder is ours, and what it held has been read without trouble.
claim before folder.save(_, _) { folder.reserve returned _ }
claim before folder.save(_, _) { folder.load returned _ }

// Each write comes after a fresh look at picture.json, which found nobody else's work there.
claim before folder.save(_, _) inside State.save { State.check_folder returned _ }
claim before folder.save_guides(_, _, _) inside write_guides { State.check_folder returned _ }

// Nothing else touches a file.
claim never uses files except [
  folder.reserve,
  folder.load,
  folder.save,
  folder.sync,
  folder.load_guides,
  folder.save_guides,
]

// How long the screen has to close after a signal such as SIGTERM.
const time_to_stop = 5s
const save_interval = 250ms

type State {
  app: App,
  // The design that was last loaded or saved, unless a save has failed since. Another program may
  // have changed the file after that.
  saved: Frozen<Design>?,
  // The design that this window last loaded or saved, and any that it has tried to save since.
  own: List<Frozen<Design>>,
}

fn State.has_changes(self) -> Bool { @saved != @app.work.design }

// Whether this window may replace what picture.json holds. Nothing is lost if that's the design on
// the screen, whoever wrote it.
fn State.may_replace(self, found: Design?) -> Bool {
  design = found else return true
  design == @app.work.design.value or @own.any(own => own.value == design)
}

// The lock doesn't stop an editor from changing the file, or another folder from taking the name.
// Returns what the file holds.
fn State.check_folder(self, path: Path) -> Design? {
  claim if succeeds {
    last folder.load returned found and @may_replace(found) and result == found
  }

  found = folder.load(path)
  if not @may_replace(found) {
    fail Failure { message: "another program has changed picture.json" }
  }

  found
}

fn State.save(edit self, path: Path) {
  claim if succeeds {
    folder.save(design: old @app.work.design.value) returned _ and @saved == old @app.work.design
  }

  claim if fails { @saved is none }

  // Once a design is saved, an earlier one in the file can only have come from another program.
  claim if succeeds {
    every found: Design { @may_replace(found) == (found == @app.work.design.value) }
  }

  // A save that fails may have replaced the file all the same.
  @saved = none
  _ = @check_folder(path)
  @own.push_unique(@app.work.design)
  folder.save(path, @app.work.design.value)
  (@saved, @own) = (@app.work.design, [@app.work.design])
}

// After a failure the member can go on painting, and the save is tried again.
fn save_changes(edit state: State, path: Path) {
  if not state.has_changes() { return }
  state.save(path) catch e { state.app.save_problem = "Not saved: {e}" }
}

fn autosave(edit state: State, path: Path) {
  if not state.has_changes() { return state.app.save_problem.clear() }
  if ui.every("save", save_interval) { save_changes(edit state, path) }
}

fn save_at_exit(edit state: State, path: Path) {
  proved require not state.app.easel.is_pen_down()

  // The design is saved now, or seen to be in the file, or else printed.
  claim if succeeds {
    folder.save(design: old state.app.work.design.value) returned _
      or (last folder.load returned found and found == old state.app.work.design.value)
  }

  // Changes that aren't saved yet reach the disk.
  claim if succeeds and (old state).saved != (old state).app.work.design {
    folder.save returned _ or folder.sync returned _
  }

  // Nothing is written to a file that holds the design.
  claim before folder.save(_, saved) {
    any folder.load returned found { found != saved }
  }

  claim if fails {
    any Console.print(text) returned _ {
      text == design_file.encode(old state.app.work.design.value)
    }
  }

  {
    if folder.load(path) != state.app.work.design.value {
      state.save(path)
    } else if state.has_changes() {
      // A save that failed may have replaced the file, and not reached the disk.
      folder.sync(path)
    }
  } catch e {
    Console.print(design_file.encode(state.app.work.design.value))
    fail Failure { message: "can't save picture.json, so it's printed above: {e}" }
  }
}

// The save comes before the report, since standard error may block.
fn wrap_up(edit state: State, path: Path) {
  // The screen has told of any earlier stroke.
  state.app.skipped = 0
  state.app.lift_pen()
  save_at_exit(edit state, path) catch e {
    report_unpainted(state.app)
    fail e
  }

  report_unpainted(state.app)
}

fn report_unpainted(app: App) {
  if app.skipped_notice() is some(notice) { io.print_error(notice) }
  if app.easel.is_drawing() { io.print_error("An unfinished shape was left out.") }
}

fn State.reload_guides(edit self, path: Path) {
  @app.guides = KeptGuides.new(folder.load_guides(path), @app.work)
}

// Returns what to tell the member.
fn write_guides(edit state: State, path: Path) -> Text {
  // No guides are written while the screen shows a stroke or a shape that they'd leave out.
  claim before folder.save_guides(_, _, _) { not (old state).app.easel.is_drawing() }

  // Nor are any written without a picture beside them.
  claim before folder.save_guides(_, _, _) {
    folder.save returned _ or (last folder.load returned found and found is not none)
  }

  // A write that fails may have replaced the file all the same, so it's read back either way.
  claim after folder.save_guides(_, _, _) returned _ { folder.load_guides called }
  claim after folder.save_guides(_, _, _) failed { folder.load_guides called }

  if state.app.easel.is_drawing() { return app.finish_the_shape }
  work = state.app.work
  match work.plan.value {
    :impossible(_) | :blocked(_) => "No guides were written, because these colors can't be printed."
    :printable([]) => "No guides were written, because the picture is blank."
    :printable(steps) => {
      {
        if state.check_folder(path) is none { state.save(path) }
        folder.save_guides(path, work.design.value, steps) catch e {
          state.reload_guides(path)
          fail e
        }
      } catch e {
        return "No guides were written: {e}"
      }

      state.reload_guides(path)
      "Wrote {steps.size.with_noun("guide", "guides")} to print from a browser: {folder.guides_path(path).display()}"
    }
  }
}

fn run_errand(edit state: State, path: Path) {
  errand = state.app.errand.take() else return
  match errand {
    :save => save_changes(edit state, path)
    :write_guides => state.app.notice = write_guides(edit state, path)
    :ask_to_record => state.app.ask_to_record(folder.load_guides(path))
  }
}

// The colors are the picture and not a decoration, so they're sent even under NO_COLOR.
fn screen_options() -> ui.Options {
  palette: colors.ColorSupport = match terminal.palette(:output) {
    :true_color => :true_color
    else => :ansi256
  }

  ui.Options { palette, uses_mouse: false }
}

// Takes over the terminal, runs the view until it ends, and then puts the terminal back. Also
// returns the signal that stopped it, if one did.
fn run_on_screen(edit state: State, path: Path) -> (ui.Ending, unix.SignalKind?) {
  terminal.full_screen(time_to_stop, screen => with ScreenIo = screen.io() {
    ui.run(
      edit state,
      screen_options(),
      (edit draft, edit provider) => with ui.View = edit provider {
        // This comes first, so that a warning that it clears isn't drawn.
        autosave(edit draft, path)
        view.show(edit draft.app)
        run_errand(edit draft, path)
      },
    )
  })
}

fn run_and_save(edit state: State, path: Path) -> (ui.Ending, unix.SignalKind?) {
  // However the screen closes, there's a last save, and its failure isn't hidden.
  claim after run_on_screen(_, _) returned _ { save_at_exit called }
  claim after run_on_screen(_, _) failed { save_at_exit called }
  claim if succeeds { save_at_exit never failed }

  outcome = run_on_screen(edit state, path) catch e {
    wrap_up(edit state, path)
    fail Failure { message: "can't use the terminal: {e}" }
  }

  wrap_up(edit state, path)
  outcome
}

fn run(path: Path) -> ui.Ending {
  claim never uses run_on_screen except [run_and_save]
  claim if succeeds { save_at_exit never failed }

  _lock = folder.reserve(path)
  loaded = folder.load(path)
  saved = loaded.map(design => Frozen.of(design))
  app = App.new(loaded else Design.new(harbor.sketch()), folder.load_guides(path))
  var state = State { app, saved, own: if saved is some(design) { [design] } else { [] } }

  // The screen still gets these signals while it's open. After that, they'd cut the last save
  // short.
  (ending, received) =
    sockets.ignore_signals([:term, :hup, :int, :quit], () => run_and_save(edit state, path))

  // This takes the place of main's exit code, so it has to wait until the save has succeeded.
  if received is some(signal) { Signals.exit_with_signal(signal) }
  ending
}

fn main() -> u8 {
  options = cli.read<Options>("oneblock") catch e { return cli.report(e) }
  ending = run(options.folder.path()) catch failure {
    return io.report(1, "oneblock: {failure.message}")
  }

  match ending {
    :quit => 0
    :interrupted => 130  // as a shell reports Ctrl-C
  }
}
