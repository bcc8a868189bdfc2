// What every screen shows, and the keys that work on all of them.
import extra/term_ui as ui
import extra/tui { Run, Style }
import ./app { App, Screen, finish_the_shape }
import ./inks_screen
import ./paint_screen
import ./picture
import ./stages_screen
import ./widgets

const min_columns = 80
const min_rows = 24

const question = "Clear the whole picture? y clears it, any other key keeps it."
const old_guides = "The guides are out of date. New ones may not fit a block that's partly cut."

// The caller handles g, which needs the disk.
pub fn show(edit app: App) {
  ui.intercept_keys(event => {
    // That notice offers Esc on every screen.
    if app.notice == finish_the_shape and event is :key(:escape, :plain) { app.easel.cancel() }
    app.notice.clear()

    // The caller has already lifted the pen for Ctrl-Z.
    if event is not :key(:char('z'), :ctrl) { app.skipped = 0 }
    app.asks_to_clear and take_answer(edit app, event)
  })

  if ui.is_pressed(:char('q')) { ui.quit() }
  app.compare_guides()
  ui.with_size((columns, rows) => {
    // The other keys are off, so that nobody paints where they can't see.
    if columns < min_columns or rows < min_rows {
      ui.text("Make this window at least {min_columns} by {min_rows}, or press q to quit.")
      if crowded_out(app) is some(notice) { ui.label(notice, style: widgets.strong) }
      return show_notice(app, columns)
    }

    show_header(app.screen)
    ui.component(app.screen.name, () => match app.screen {
      :paint => paint_screen.show(edit app)
      :inks => inks_screen.show(edit app)
      :stages => stages_screen.show(edit app)
    })

    if crowded_out(app) is some(notice) {
      ui.label(notice, style: widgets.strong)
    } else {
      show_keys()
    }

    show_notice(app, columns)
    handle_keys(edit app)
  })
}

// Returns false for Ctrl-C, which goes on to stop the program.
fn take_answer(edit app: App, event: tui.Event) -> Bool {
  app.asks_to_clear = false
  if event is :key(:char('y'), :plain) {
    app.work.change((edit design) => design.picture = picture.blank())
  }

  event is not :key(:char('c'), :ctrl)
}

fn show_header(current: Screen) {
  tabs = Screen.all.map(screen => Run {
    text: " {screen.title} ",
    style: Style { reverse: screen == current },
  })

  ui.styled_text(
    [Run { text: "One Block, Many Colors   ", style: widgets.strong }] + tabs,
    wraps: false,
  )
}

fn show_keys() {
  widgets.key_line([
    ("Tab", "next screen"),
    ("u", "undo"),
    ("U", "redo"),
    ("g", "write the guides"),
    ("q", "quit"),
  ])
}

// When g lifts the pen there may be two answers, and the last row only has room for g's.
fn crowded_out(app: App) -> Text? {
  if app.notice.is_empty() { none } else { app.skipped_notice() }
}

// A failed save leaves half of the row for a notice, and more for the question.
fn show_notice(app: App, columns: Size) {
  notice: Text = if app.asks_to_clear {
    question
  } else if app.notice.is_empty() {
    app.skipped_notice() else ""
  } else {
    app.notice
  }

  if app.guides.are_old and notice.is_empty() and app.save_problem.is_empty() {
    return ui.label(old_guides, style: widgets.alarm)
  }

  shares = if app.asks_to_clear { 5 } else if notice.is_empty() { 1 } else { 2 }
  problem = tui.truncate(app.save_problem, columns / shares)
  gap = if problem.is_empty() { "" } else { "  " }
  ui.styled_text(
    [
      Run { text: problem, style: widgets.alarm },
      Run { text: gap + notice, style: widgets.strong },
    ],
    wraps: false,
  )
}

fn handle_keys(edit app: App) {
  if ui.is_pressed(:tab) { app.switch_screen(1) }
  if ui.is_pressed(:tab, mods: :shift) { app.switch_screen(-1) }
  if ui.is_pressed(:char('u')) {
    if app.screen is :paint and app.easel.is_drawing() {
      app.easel.cancel()
    } else {
      app.work.undo()
    }
  }

  if ui.is_pressed(:char('U')) { app.work.redo() }
}
