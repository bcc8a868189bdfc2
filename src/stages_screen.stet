// The screen that shows the block and the paper after each stage.
import extra/term_ui as ui
import extra/tui { Run, Style }
import ./app { App }
import ./color { Color, rgb }
import ./design { Design }
import ./grid { Column, Row }
import ./inks { Ink }
import ./kept_guides
import ./order { Blockage }
import ./plan { Step }
import ./ridges { Measures, RidgeMm }
import ./rings
import ./thin_mark
import ./widgets { plain, swatch }

const rows_below = 4

const blockage_advice =
  "Paint the first of those out, or on the Inks screen, let it cover the second."

const ring_advice = "So none of them can go first. Paint one of them out, or on the Inks screen, let one cover the next."

// What's cut away is checkered, so that it can't be mistaken for an ink.
const just_cut_colors = [rgb(0xe4e4e4), rgb(0xc6c6c6)]
const gone_colors = [rgb(0x6c6c6c), rgb(0x585858)]

// Beside an ink that's close to those grays, the checkers are the colors of cork.
const just_cut_tans = [rgb(0xf0d080), rgb(0xd8b060)]
const gone_browns = [rgb(0x8a5014), rgb(0x704010)]

fn checkers_beside(ink: Color, grays: [Color; 2], corks: [Color; 2]) -> [Color; 2] {
  if grays.any(gray => gray.distance_to(ink) < 32) { corks } else { grays }
}

pub fn show(edit app: App) {
  adjust_measures(edit app)
  if ui.is_pressed(:char('c')) { app.errand = :ask_to_record }
  if ui.is_pressed(:char('C')) { app.ask_to_take_back() }
  if app.work.plan.value is :printable(steps) and not steps.is_empty() {
    // The picture may have lost colors since this screen was last open.
    last = steps.size - 1
    (dx, dy) = widgets.pressed_direction() else (0, 0)
    app.stage = (min(app.stage, last) + dx + dy).clamp(0, last)
  }

  ui.with_size((columns, rows) => match app.work.plan.value {
    :printable([]) => ui.text("There's nothing to print yet. Paint something first.")
    :printable(steps) =>
      show_stage(app, steps, widgets.scale_to_fit(columns, rows - rows_below, grids: 2))
    :deadlocked(deadlock) => show_deadlock(app.work.design.value, deadlock)
    :blocked(blockage) => show_blockage(app.work.design.value, blockage)
  })
}

// A key that would take a measure out of its range does nothing.
fn adjust_measures(edit app: App) {
  for (key, by) in [(Char('-'), -1), ('+', 1), ('=', 1)] {
    if ui.is_pressed(:char(key)) { app.make_change(:resize_block(by)) }
  }

  ridge_mm = app.work.design.measures.ridge_mm
  for (key, by) in [(Char('['), -1), (']', 1)] {
    if ui.is_pressed(:char(key)) and RidgeMm.of(ridge_mm + by) is some(mm) {
      app.work.change((edit design) => design.measures.ridge_mm = mm)
    }
  }
}

fn show_stage(app: App, steps: [Step], scale: Size) {
  design = app.work.design.value
  step = steps[app.stage]
  thin_color = thin_mark.color_for(design)
  ui.row(() => {
    widgets.squares(
      "Block, as you carve it",
      scale,
      none,
      (x, y) => block_color(design, step, thin_color, x, y),
    )
    widgets.squares("Paper after stage {app.stage + 1} of {steps.size}", scale, none, (x, y) => {
      design.color_of(step.stage.paper.at(x, y))
    })
  })

  show_legend(design, step, thin_color)
  widgets.sentence(design, Style {}, names => plan.instruction(names, steps, app.stage))
  widgets.order_line(design, app.work.plan.value, current: app.stage)
  ui.spacer()
  widgets.key_line([
    ("arrows", "stage"),
    ("- +", "block: {design.measures.block_size()}"),
    ("[ ]", "thinnest ridge: {design.measures.ridge_mm} mm"),
    ("c", "record"),
  ])
}

fn block_color(design: Design, step: Step, thin_color: Color, x: Column, y: Row) -> Color {
  if step.thin.at(x, y) { return thin_color }
  ink = design.color_of(step.stage.ink)
  match step.stage.block.at(x, y) {
    :raised => ink
    :just_cut => checkers_beside(ink, just_cut_colors, just_cut_tans)[(x + y) % 2]
    :gone => checkers_beside(ink, gone_colors, gone_browns)[(x + y) % 2]
  }
}

fn show_legend(design: Design, step: Step, thin_color: Color) {
  thin = step.thin.count(true).with_noun("square", "squares")
  ink = design.color_of(step.stage.ink)
  ui.styled_text(
    [
      swatch(ink),
      plain(" raised  "),
      swatch(checkers_beside(ink, just_cut_colors, just_cut_tans)[0]),
      plain(" cut now  "),
      swatch(checkers_beside(ink, gone_colors, gone_browns)[0]),
      plain(" cut before  "),
      swatch(thin_color),
      plain(" thinner than {design.measures.ridge_mm} mm: {thin}"),
    ],
    wraps: false,
  )
}

// What's wrong, why inks that don't touch can be in each other's way, and then what to do.
fn show_no_plan(heading: fn(), advice: fn()) {
  ui.column(gap: 1, padding: (2, 1), () => {
    heading()
    ui.text(
      "Each ink is printed on top of all the inks before it, even where their shapes don't touch."
    )
    advice()
  })
}

fn show_blockage(design: Design, blockage: Blockage) {
  show_no_plan(
    heading: () => widgets.blockage_line(design, blockage),
    advice: () => ui.text(blockage_advice),
  )
}

fn show_deadlock(design: Design, deadlock: [Ink]) {
  ring = rings.shortest(deadlock, design.coverage)
  show_no_plan(
    heading: () => ui.label("These colors can't be printed from one block.", style: widgets.alarm),
    advice: () => ui.with_size((columns, rows) => show_ring(design, ring, columns, rows)),
  )
}

// The steps wrap if there's room for them all, a gap and the advice.
fn show_ring(design: Design, ring: [Ink], columns: Size, rows: Size) {
  whole_steps: List<List<Run>> = List.filled_by(ring.size, at => [
    widgets.chip(design, ring[at]),
    plain(" {rings.explain(design.names(), ring, at)}"),
  ])

  advice_rows = tui.wrap([plain(ring_advice)], columns).size
  ui.column(gap: 1, () => {
    if can_wrap(whole_steps, columns, rows - 1 - advice_rows) {
      show_wrapped_steps(whole_steps)
    } else {
      show_shortened_steps(design, ring)
    }

    ui.text(ring_advice)
  })
}

// Wrapping a very long name is slow, so this stops once the rows have run out.
fn can_wrap(steps: [List<Run>], columns: Size, rows: Int) -> Bool {
  var rows_left = rows
  for runs in steps {
    if rows_left < 0 { break }
    rows_left -= tui.wrap(runs, columns).size
  }

  rows_left >= 0
}

fn show_wrapped_steps(steps: [List<Run>]) {
  ui.column(() => for runs in steps { ui.styled_text(runs) })
}

// Each step is fitted into one row.
fn show_shortened_steps(design: Design, ring: [Ink]) {
  ui.column(
    () => for at, ink in ring {
      ui.row(gap: 1, () => {
        ui.styled_text([widgets.chip(design, ink)], wraps: false)
        widgets.sentence(design, Style {}, names => rings.explain(names, ring, at))
      })
    }
  )
}
