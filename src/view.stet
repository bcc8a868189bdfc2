// What every screen shows, and the keys that work on all of them.
import extra/term_ui as ui
import extra/tui { Run, Style }
import ./app { App, Question, Screen, finish_the_shape }
import ./inks_screen
import ./kept_guides { GuidesFile }
import ./paint_screen
import ./picture
import ./stages_screen
import ./widgets

const min_columns = 80
const min_rows = 24

const clear_question = "Clear the whole picture? y clears it, any other key keeps it."
const old_guides = "The guides are out of date. New ones may not fit a block that's partly cut."

const old_guides_once_begun =
  "The guides are out of date. New ones will fit the stages that are done."

// A key that needs the disk leaves an errand in `app`, for the caller to take.
pub fn show(edit app: App) {
  ui.intercept_keys(event => {
    // Alt with a key may close a question or edit a form's text, and otherwise does nothing.
    if event is :key(_, mods) and mods.has_alt and app.question is none { return app.form is none }

    // That notice offers Esc on every screen.
    if app.notice == finish_the_shape and event is :key(:escape, :plain) { app.easel.cancel() }
    app.notice.clear()

    // Ctrl-Z goes on to suspend the program, and its timers, unless it only closes the question.
    if event is :key(:char('z'), :ctrl) {
      if app.question is none { app.lift_pen() }
      app.errand = :save
    } else {
      app.skipped = 0
    }

    app.question.take() is some(question) and take_answer(edit app, question, event)
  })

  if ui.is_pressed(:char('q')) { ui.quit() }
  app.compare_guides()
  ui.with_size((columns, rows) => {
    // The other keys are off, so that nobody paints where they can't see.
    if columns < min_columns or rows < min_rows {
      ui.text("Make this window at least {min_columns} by {min_rows}, or press q to quit.")
      if crowded_out(app) is some(notice) { ui.label(notice, style: widgets.strong) }
      return show_notice(app, columns)
    }

    show_header(app.screen)
    ui.component(app.screen.name, () => match app.screen {
      :paint => paint_screen.show(edit app)
      :inks => inks_screen.show(edit app)
      :stages => stages_screen.show(edit app)
    })

    if crowded_out(app) is some(notice) {
      ui.label(notice, style: widgets.strong)
    } else {
      show_keys(app.screen)
    }

    show_notice(app, columns)
    handle_keys(edit app)
  })

  if ui.is_pressed(:char('g')) {
    app.lift_pen()
    app.errand = :write_guides
  }
}

// Returns false for Ctrl-C, which goes on to stop the program.
fn take_answer(edit app: App, question: Question, event: tui.Event) -> Bool {
  if event is :key(:char('y'), :plain) {
    match question {
      // allow(slow-guard): the done stages are checked once for each key.
      :clear => app.work.change((edit design) => design.picture = picture.blank())
      :record(_) => app.work.record()
      :take_back(_) => app.work.take_back()
    }
  }

  event is not :key(:char('c'), :ctrl)
}

fn show_header(current: Screen) {
  tabs = Screen.all.map(screen => Run {
    text: " {screen.title} ",
    style: Style { reverse: screen == current },
  })

  ui.styled_text(
    [Run { text: "One Block, Many Colors   ", style: widgets.strong }] + tabs,
    wraps: false,
  )
}

fn show_keys(screen: Screen) {
  // The Stages screen's own row of keys is full, and is only there with a plan, which C doesn't
  // need.
  extra: List<(Str, Str)> = if screen is :stages { [("C", "take back")] } else { [] }
  widgets.key_line(
    extra + [
      ("Tab", "next screen"),
      ("u", "undo"),
      ("U", "redo"),
      ("g", "write the guides"),
      ("q", "quit"),
    ]
  )
}

// When g lifts the pen there may be two answers, and the last row only has room for g's.
fn crowded_out(app: App) -> Text? {
  if app.notice.is_empty() { none } else { app.skipped_notice() }
}

fn wording(question: Question, names: [Text], done: Size) -> Text {
  match question {
    :clear => clear_question
    :record(ink) => "Is stage {done + 1}, {names[ink]}, cut and printed? y records it."
    :take_back(ink) => "Take back stage {done}, {names[ink]}? y takes it back."
  }
}

// A failed save leaves half of the row for a notice, and more for a question.
fn show_notice(app: App, columns: Size) {
  design = app.work.design.value
  answer = if app.notice.is_empty() { app.skipped_notice() else "" } else { app.notice }
  if app.guides.are_old
      and app.question is none
      and answer.is_empty()
      and app.save_problem.is_empty() {
    return ui.label(
      if design.done.is_empty() { old_guides } else { old_guides_once_begun },
      style: widgets.alarm,
    )
  }

  shares = if app.question is not none { 5 } else if answer.is_empty() { 1 } else { 2 }
  problem = tui.truncate(app.save_problem, columns / shares)
  gap = if problem.is_empty() { "" } else { "  " }
  if app.question is some(question) {
    return ui.row(() => {
      ui.label(problem + gap, style: widgets.alarm)
      widgets.sentence(design, widgets.strong, names => wording(question, names, design.done.size))
    })
  }

  ui.styled_text(
    [
      Run { text: problem, style: widgets.alarm },
      Run { text: gap + answer, style: widgets.strong },
    ],
    wraps: false,
  )
}

fn handle_keys(edit app: App) {
  if ui.is_pressed(:tab) { app.switch_screen(1) }
  if ui.is_pressed(:tab, mods: :shift) { app.switch_screen(-1) }
  if ui.is_pressed(:char('u')) {
    if app.screen is :paint and app.easel.is_drawing() {
      app.easel.cancel()
    } else {
      app.work.undo()
    }
  }

  if ui.is_pressed(:char('U')) { app.work.redo() }
}
