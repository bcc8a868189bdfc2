// The screen on which the member paints.
import extra/term_ui as ui
import extra/tui { Run, Style }
import ./app { App }
import ./color { rgb }
import ./design { Design }
import ./easel { Tool }
import ./grid { Grid }
import ./inks { ink_count }
import ./picture { Paint }
import ./shapes { Point }
import ./thin_mark
import ./widgets { key_line, plain }

const cursor_color = rgb(0x39ff14)
const leap = 5
const sidebar_columns = 30
const rows_below = 4

// What's left of the narrowest sidebar after its gap, a pointer and a key.
const sidebar_name_columns = sidebar_columns - 8

const paints: List<Paint> = List.filled_by(ink_count, ink => some(ink)) + [none]

pub fn show(edit app: App) {
  handle_keys(edit app)
  ui.with_size((columns, rows) => {
    ui.row(gap: 2, () => {
      show_picture(app, widgets.scale_to_fit(columns - sidebar_columns, rows - rows_below))
      ui.column(width: :fill, () => show_sidebar(app))
    })

    tool = app.easel.tool
    ui.label(if app.easel.is_drawing() { "{tool.to_go_on} Esc cancels." } else { tool.to_begin })
    show_thin_count(app)
    widgets.order_line(app.work.design.value, app.work.plan.value)
    ui.spacer()
    key_line([
      ("arrows", "move"),
      ("Shift", "by {leap}"),
      ("0-9", "ink"),
      ("t", "mark thin ridges"),
      ("x", "clear"),
    ])
  })
}

fn handle_keys(edit app: App) {
  if widgets.pressed_direction(leap) is some((dx, dy)) { app.easel.move_by(dx, dy) }
  for paint in paints {
    if ui.is_pressed(:char(widgets.key_of(paint))) { app.easel.paint = paint }
  }

  for tool in Tool.all {
    if ui.is_pressed(:char(tool.key)) { app.pick_tool(tool) }
  }

  if ui.is_pressed(:char('t')) { app.marks_thin = not app.marks_thin }
  if ui.is_pressed(:escape) { app.easel.cancel() }
  if ui.is_pressed(:char('x')) { app.ask_to_clear() }
  if ui.is_pressed(:char(' ')) or ui.is_pressed(:enter) { app.mark() }
}

fn show_picture(app: App, scale: Size) {
  design = app.work.design.value
  var draft = Set<Point>()
  if app.easel.draft() is some(shape) {
    squares = shapes.squares_of(shape, design.picture)
    draft.extend(squares.filter(point => design.can_paint(point, app.easel.paint)))
  }

  thin_color = thin_mark.color_for(design)
  cursor = app.easel.cursor
  place = "{cursor.x + 1},{cursor.y + 1} on "
  room = widgets.title_columns(scale) - place.size
  title = place + label_for(design, design.picture.at(cursor.x, cursor.y), room)
  widgets.squares(title, scale, cursor, (x, y) => {
    point = Point { x, y }
    if point == cursor { return cursor_color }
    if draft.has(point) { return design.color_of(app.easel.paint) }
    if app.marks_thin and app.work.plan.value.is_ever_thin(x, y) { return thin_color }
    design.color_of(design.picture.at(x, y))
  })
}

// A paint's name, and whether it's fixed. A long name gives way, so that the rest fits in
// `columns`.
fn label_for(design: Design, paint: Paint, columns: Int) -> Text {
  if not design.is_fixed(paint) { return design.name_of(paint) }
  ending = " (fixed)"
  tui.truncate(design.name_of(paint), columns - ending.size) + ending
}

fn show_thin_count(app: App) {
  count = Grid.filled_by((x, y) => app.work.plan.value.is_ever_thin(x, y)).count(true)
  if count == 0 { return ui.label("") }
  warning = plain(" Too thin to survive: {count.with_noun("square", "squares")}.")
  thin_color = thin_mark.color_for(app.work.design.value)
  ui.styled_text([widgets.swatch(thin_color), warning], wraps: false)
}

fn show_sidebar(app: App) {
  design = app.work.design.value
  for paint in paints {
    label = label_for(design, paint, sidebar_name_columns)
    choice(widgets.chip(design, paint), label, paint == app.easel.paint)
  }

  ui.label("")
  for tool in Tool.all {
    choice(Run { text: " {tool.key} ", style: widgets.strong }, tool.name, tool == app.easel.tool)
  }
}

fn choice(key: Run, name: Str, is_chosen: Bool) {
  pointer = plain(if is_chosen { "> " } else { "  " })
  ui.styled_text(
    [pointer, key, Run { text: " {name}", style: Style { bold: is_chosen } }],
    wraps: false,
  )
}
