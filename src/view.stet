// What every screen shows, and the keys that work on all of them.
import extra/term_ui as ui
import extra/tui { Run, Style }
import ./app { App, Question, Screen }
import ./design { Design }
import ./inks { Ink }
import ./inks_screen
import ./paint_screen
import ./stages_screen
import ./widgets

const min_columns = 80
const min_rows = 24

const clear_question = "Clear the whole picture? y clears it, any other key keeps it."
const old_guides = "The guides are out of date. New ones may not fit a block that's partly cut."

const old_guides_once_begun =
  "The guides are out of date. New ones will fit the stages that are done."

// A key that needs the disk leaves an errand in `app`, for the caller to take.
pub fn show(edit app: App) {
  ui.intercept_keys(event => intercept(edit app, event))
  if ui.is_pressed(:char('q')) { ui.quit() }
  app.compare_guides()
  ui.with_size((columns, rows) => {
    // In a small window the screens' keys are off, so that nobody paints where they can't see.
    fits = columns >= min_columns and rows >= min_rows
    if fits {
      show_screen(edit app)
    } else {
      ui.text("Make this window at least {min_columns} by {min_rows}, or press q to quit.")
    }

    // The last row only has room for one answer.
    if app.answers is [first, _] {
      ui.label(first.words(), style: widgets.strong)
    } else if fits {
      show_keys(app.screen)
    }

    show_last_row(app, columns)
  })

  if ui.is_pressed(:char('g')) {
    app.lift_pen()
    app.errand = :write_guides
  }
}

// Sees each key before any screen does. Returns true if the key is to go no further.
fn intercept(edit app: App, event: tui.Event) -> Bool {
  if app.question.take() is some(question) { return take_reply(edit app, question, event) }
  match event {
    // Alt with a key may edit a form's text, and otherwise does nothing.
    :key(_, mods) if mods.has_alt => return app.form is none
    :key(:char('z'), :ctrl) => app.prepare_to_suspend()
    :key(:escape, :plain) if app.answers.has(:finish_the_shape) => {
      app.easel.cancel()
      app.answers.clear()
    }
    else => app.answers.clear()
  }

  false
}

// Any key closes a question, and only Ctrl-C goes further, to stop the program. Ctrl-Z doesn't
// suspend it here, but saves as it always does.
fn take_reply(edit app: App, question: Question, event: tui.Event) -> Bool {
  match event {
    :key(:char('y'), :plain) => app.agree_to(question)
    :key(:char('z'), :ctrl) => app.errand = :save
    :key(:char('c'), :ctrl) => return false
    else => {}
  }

  true
}

fn show_screen(edit app: App) {
  show_header(app.screen)
  ui.component(app.screen.name, () => match app.screen {
    :paint => paint_screen.show(edit app)
    :inks => inks_screen.show(edit app)
    :stages => stages_screen.show(edit app)
  })

  handle_keys(edit app)
}

fn show_header(current: Screen) {
  tabs = Screen.all.map(screen => Run {
    text: " {screen.title} ",
    style: Style { reverse: screen == current },
  })

  ui.styled_text(
    [Run { text: "One Block, Many Colors   ", style: widgets.strong }] + tabs,
    wraps: false,
  )
}

fn show_keys(screen: Screen) {
  // The Stages screen's own row of keys is full, and is only there with a plan, which C doesn't
  // need.
  extra: List<(Str, Str)> = if screen is :stages { [("C", "take back")] } else { [] }
  widgets.key_line(
    extra + [
      ("Tab", "next screen"),
      ("u", "undo"),
      ("U", "redo"),
      ("g", "write the guides"),
      ("q", "quit"),
    ]
  )
}

fn wording(question: Question, names: [Text], done: [Ink]) -> Text {
  match question {
    :clear => clear_question
    :record(ink) => "Is stage {done.size + 1}, {names[ink]}, cut and printed? y records it."
    :take_back(ink) => "Take back stage {done.size}, {names[ink]}? y takes it back."
  }
}

// A failed save may take a fifth of this row beside a question, half of it beside an answer, and
// otherwise all of it. The warning of old guides gives way to any of those.
fn show_last_row(app: App, columns: Size) {
  design = app.work.design.value
  if app.question is some(question) {
    show_question(design, question, problem: tui.truncate(app.save_problem, columns / 5))
  } else if app.answers.last() is some(answer) {
    show_answer(answer.words(), problem: tui.truncate(app.save_problem, columns / 2))
  } else if app.guides.are_old and app.save_problem.is_empty() {
    warning = if design.done.is_empty() { old_guides } else { old_guides_once_begun }
    ui.label(warning, style: widgets.alarm)
  } else {
    show_answer("", problem: tui.truncate(app.save_problem, columns))
  }
}

fn gap_after(problem: Str) -> Str {
  if problem.is_empty() { "" } else { "  " }
}

fn show_question(design: Design, question: Question, problem: Str) {
  ui.row(() => {
    ui.label(problem + gap_after(problem), style: widgets.alarm)
    widgets.sentence(design, widgets.strong, names => wording(question, names, design.done))
  })
}

fn show_answer(words: Str, problem: Str) {
  ui.styled_text(
    [
      Run { text: problem, style: widgets.alarm },
      Run { text: gap_after(problem) + words, style: widgets.strong },
    ],
    wraps: false,
  )
}

fn handle_keys(edit app: App) {
  if ui.is_pressed(:tab) { app.switch_screen(1) }
  if ui.is_pressed(:tab, mods: :shift) { app.switch_screen(-1) }
  if ui.is_pressed(:char('u')) {
    if app.screen is :paint and app.easel.is_drawing() {
      app.easel.cancel()
    } else {
      app.work.undo()
    }
  }

  if ui.is_pressed(:char('U')) { app.work.redo() }
}
