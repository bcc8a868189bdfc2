// The screen on which the member says which inks can cover which, and names their own.
import extra/term_ui as ui
import extra/tui { Run, Style }
import ./app { App, TinForm }
import ./color { Color }
import ./design { Design }
import ./inks { Ink, ink_count }
import ./picture
import ./widgets { chip, muted, plain }

const name_columns = 16

pub fn show(edit app: App) {
  handle_keys(edit app)
  design = app.work.design.value
  ui.column(height: :fill, () => {
    ui.column(gap: 1, padding: (2, 1), () => {
      ui.label("Can the ink on the left be printed over the ink at the top?")
      show_table(app)
      verb = if design.coverage.can_cover(app.top, app.below) { "can" } else { "can't" }
      widgets.sentence(design, widgets.strong, names => if app.top == app.below {
        "{names[app.top]} is only printed once."
      } else {
        "{names[app.top]} {verb} cover {names[app.below]}."
      })

      ui.label("Dim inks aren't in the picture, so they don't affect the order.", style: muted)
    })

    widgets.order_line(design, app.work.plan.value)
    ui.spacer()
    widgets.key_line([
      ("arrows", "move"),
      ("Space", "yes or no"),
      ("e", "edit the ink on the left"),
      ("r", "set from its color"),
    ])
  })

  show_form(edit app)
}

fn handle_keys(edit app: App) {
  if widgets.pressed_direction() is some((dx, dy)) {
    app.top = (app.top + dy).clamp(0, ink_count - 1)
    app.below = (app.below + dx).clamp(0, ink_count - 1)
  }

  (top, below) = (app.top, app.below)
  if top != below and (ui.is_pressed(:char(' ')) or ui.is_pressed(:enter)) {
    app.make_change(:flip_covering(top, below))
  }

  if ui.is_pressed(:char('r')) { app.cover_by_color() }
  if ui.is_pressed(:char('e')) {
    tin = app.work.design.shelf[top]
    app.form = TinForm { ink: top, name: tin.name, hex: tin.color.hex() }
  }
}

fn show_table(app: App) {
  design = app.work.design.value

  // A done ink is still in the way once it's all painted over.
  used = design.done + picture.inks_used(design.picture)
  ui.column(() => {
    var headings: List<Run> = [plain(" ".repeat(3 + name_columns))]
    for below in 0..ink_count {
      headings.extend([plain(" "), chip(design, below), plain(" ")])
    }

    ui.styled_text(headings, wraps: false)

    for top in 0..ink_count {
      ui.row(() => {
        ui.styled_text([chip(design, top)], wraps: false)
        ui.label(
          " {design.name_of(top)}",
          style: Style { dim: not used.has(top) },
          width: :fixed(name_columns),
        )
        for below in 0..ink_count {
          ui.label(cell_text(design, top, below), style: Style {
            reverse: top == app.top and below == app.below,
            dim: not (used.has(top) and used.has(below)),
          })
        }
      })
    }
  })
}

fn cell_text(design: Design, top: Ink, below: Ink) -> Str {
  if top == below {
    "     "
  } else if design.coverage.can_cover(top, below) {
    " yes "
  } else {
    "  -  "
  }
}

fn show_form(edit app: App) {
  edit form = app.form else return
  var is_submitted = false, is_canceled = false
  ui.dialog("tin", "Ink {widgets.key_of(form.ink)}", () => {
    ui.row(() => {
      ui.label("Name   ")
      if ui.text_input("name", edit form.name) { is_submitted = true }
    })

    ui.row(() => {
      ui.label("Color  ")
      if ui.text_input("hex", edit form.hex) { is_submitted = true }
      if Color.from_hex(form.hex.trim()) is some(color) {
        ui.styled_text([widgets.swatch(color, "      ")])
      }
    })

    ui.label(form.problem, style: widgets.alarm)
    widgets.key_line([("Tab", "next field"), ("Enter", "keep"), ("Esc", "cancel")])
    is_canceled = ui.is_pressed(:escape)
  })

  if is_submitted { app.submit_form() }
  if is_canceled { app.form = none }
}
