// The parts that the screens share.
import extra/term_ui as ui
import extra/tui { Frame, Run, Style }
import ./color { Color, rgb }
import ./design { Design }
import ./grid { Column, Row, height, width }
import ./order { Blockage }
import ./picture { Paint }
import ./plan { Plan }
import ./sentences
import ./shapes { Point }

pub const muted = Style { dim: true }
pub const strong = Style { bold: true }
pub const alarm = Style { color: :red, bold: true }

fn on_terminal(color: Color) -> tui.Color { :rgb(color.red, color.green, color.blue) }

// The largest scale at which this many framed grids fit side by side.
pub fn scale_to_fit(columns: Int, rows: Int, grids: Int = 1) -> Size {
  max(min((columns / grids - 2) / width, (rows - 2) / (height / 2)), 1)
}

// How much of a title fits on a grid's frame.
pub fn title_columns(scale: Size) -> Size { width * scale - 4 }

// Draws a grid in a frame, with each square `scale` columns wide. A character shows two colors, one
// above the other. Ticks on the frame point at the `cursor`.
pub fn squares(title: Str, scale: Size, cursor: Point? = none, color_at: fn(Column, Row) -> Color) {
  (columns, rows) = (width * scale, height * scale / 2)
  ui.canvas(width: :fixed(columns + 2), height: :fixed(rows + 2), (edit frame) => {
    draw_border(edit frame, tui.truncate(title, title_columns(scale)), columns, rows)
    for row in 0..rows {
      for column in 0..columns {
        upper = on_terminal(color_at(column / scale, 2 * row / scale))
        lower = on_terminal(color_at(column / scale, (2 * row + 1) / scale))
        symbol = if upper == lower { " " } else { "▀" }
        frame.put(column + 1, row + 1, symbol, Style { color: upper, background: lower })
      }
    }

    if cursor is some(point) {
      frame.put(1 + point.x * scale, rows + 1, "┴", strong)
      frame.put(0, 1 + point.y * scale / 2, "├", strong)
      frame.put(columns + 1, 1 + point.y * scale / 2, "┤", strong)
    }
  })
}

fn draw_border(edit frame: Frame, title: Str, columns: Size, rows: Size) {
  frame.put(0, 0, "┌{"─".repeat(columns)}┐", muted)
  for row in 1..=rows { frame.put(0, row, "│{" ".repeat(columns)}│", muted) }
  frame.put(0, rows + 1, "└{"─".repeat(columns)}┘", muted)
  frame.put(2, 0, " {title} ", strong)
}

pub fn plain(text: Str) -> Run { Run { text } }

pub fn swatch(color: Color, text: Str = "  ") -> Run {
  Run {
    text,
    style: Style {
      color: on_terminal(rgb(if color.lightness() < 128 { 0xffffff } else { 0 })),
      background: on_terminal(color),
    },
  }
}

// The digit that picks this paint.
pub fn key_of(paint: Paint) -> Char {
  if paint is some(ink) { Char('1' + u8(ink)) } else { '0' }
}

// A paint's digit, on its color.
pub fn chip(design: Design, paint: Paint) -> Run {
  swatch(design.color_of(paint), " {key_of(paint)} ")
}

// One row with a sentence that names inks, as `sentences.fit` makes it.
pub fn sentence(design: Design, style: Style, say: fn([Text]) -> Text) {
  ui.with_size(
    height: :fixed(1),
    (columns, _) => ui.label(sentences.fit(design.names(), columns, say), style),
  )
}

// One row that names an ink, and the printed one that it can't cover.
pub fn blockage_line(design: Design, blockage: Blockage) {
  sentence(design, alarm, names => {
    "{names[blockage.top]} can't cover {names[blockage.printed]}, which is already printed."
  })
}

// One row that gives the order of the inks, with a tick before each stage that's done, and brackets
// around the `current` one.
pub fn order_line(design: Design, plan: Plan, current: Size? = none) {
  if plan is :blocked(blockage) { return blockage_line(design, blockage) }
  :printable(steps) = plan else return ui.label(
    "No order can print these colors. The Stages screen says why.",
    style: alarm,
  )

  if steps.is_empty() { return ui.label("The picture is blank.", style: muted) }
  ui.with_size(height: :fixed(1), (columns, _) => {
    heading = "Order "
    names_fit = steps.sum(step => tui.display_width(design.name_of(step.stage.ink)) + 2)
      <= columns - heading.size - design.done.size
    var runs: List<Run> = [plain(heading)]
    for at, step in steps {
      ink = step.stage.ink
      tick = if at < design.done.size { "✓" } else { "" }
      name = if names_fit { "{tick}{design.name_of(ink)}" } else { "{tick}{key_of(ink)}" }
      runs.push(swatch(design.color_of(ink), if at == current { "[{name}]" } else { " {name} " }))
    }

    ui.styled_text(runs, wraps: false)
  })
}

// One row of (key, what it does).
pub fn key_line(keys: [(Str, Str)]) {
  runs = keys.flat_map(((key, action)) => [
    Run { text: key, style: strong },
    Run { text: " {action}  ", style: muted },
  ])
  ui.styled_text(runs, wraps: false)
}

// The direction of an arrow, or of h, j, k or l. With Shift, it goes `leap` times as far.
pub fn pressed_direction(leap: Int = 1) -> (Int, Int)? {
  directions: [(tui.Key, Char, Char, Int, Int); 4] = [
    (:left, 'h', 'H', -1, 0),
    (:down, 'j', 'J', 0, 1),
    (:up, 'k', 'K', 0, -1),
    (:right, 'l', 'L', 1, 0),
  ]

  for (arrow, letter, capital, dx, dy) in directions {
    if ui.is_pressed(arrow) or ui.is_pressed(:char(letter)) { return (dx, dy) }
    if ui.is_pressed(arrow, mods: :shift) or ui.is_pressed(:char(capital)) {
      return (dx * leap, dy * leap)
    }
  }

  none
}
