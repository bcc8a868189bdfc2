// Runs the view with no terminal.
import extra/term_ui as ui
import extra/tui { Frame }
import ./app { App }
import ./color { Color }
import ./design { Design }
import ./grid { Grid }
import ./inks { Ink }
import ./sketches { harbor_design, sketch }
import ./view

// Takes the cursor to the top left square.
pub const home = "HHHHHHHKKKKKK"

pub const shift_tab = "\x1b[Z"

pub fn app_with(rows: [Str], done: [Ink] = []) -> App {
  App.new(Design { ..Design.new(sketch(rows)), done })
}

pub fn harbor_app(done: [Ink] = []) -> App { App.new(harbor_design(done)) }

// There's no disk, so c finds the guides as they were, and the other errands are dropped.
fn render(edit session: ui.Session, edit app: App) -> Frame {
  session.render((edit provider) => with ui.View = edit provider {
    view.show(edit app)
    if app.errand.take() == :ask_to_record { app.ask_to_record(app.guides.file) }
  })
}

pub fn frame_after(edit app: App, keys: Str, size: (Int, Int) = (80, 24)) -> Frame {
  var session = ui.Session.new(size)
  _ = render(edit session, edit app)
  session.send_keys(keys)
  render(edit session, edit app)
}

// Types the keys, and returns the text on the screen.
pub fn press(edit app: App, keys: Str) -> Text { frame_after(edit app, keys).text() }

// The row for answers, questions and warnings, on a screen of 80 by 24.
pub fn last_row(screen: Str) -> Str { screen.lines()[23].trim() }

// Windows that show a square as one, two and three columns.
pub const window_sizes: List<(Int, Int)> = [(80, 24), (161, 41), (221, 55)]

// The characters on the screen, a row at a time.
pub fn cells_of(frame: Frame) -> List<List<(Char, tui.Style)>> {
  frame.runs()
    .map(row => row.flat_map(run => run.text.char_list().map(symbol => (symbol, run.style))))
}

// The color that the eye sees in the upper (0) or lower (1) half of a character.
fn color_in(cell: (Char, tui.Style), half: Int) -> Color {
  (symbol, style) = cell
  expect symbol is ' ' | '▀' and not style.reverse and not style.dim
  shade = if symbol == '▀' and half == 0 { style.color } else { style.background }
  :rgb(red, green, blue) = shade else panic("a square has no color")
  Color { red, green, blue }
}

// Reads the colors back out of each framed grid on the screen, from left to right.
pub fn grids_on(frame: Frame) -> List<Grid<Color>> {
  cells = cells_of(frame)
  top = cells.find_where(row => row.any(cell => cell.0 == '┌')) else panic("no grid is shown")
  var grids = List<Grid<Color>>()
  for left, (symbol, _) in cells[top] {
    if symbol != '┌' { continue }
    columns = cells[top][left + 1..].find_where(cell => cell.0 == '┐') else panic("it's cut off")
    scale = columns / 36
    expect columns == 36 * scale and cells[top + 1 + 15 * scale][left].0 == '└'
    grids.push(Grid.filled_by((x, y) => {
      shades = List.filled_by(scale * scale, at => {
        (column, half_row) = (x * scale + at % scale, y * scale + at / scale)
        color_in(cells[top + 1 + half_row / 2][left + 1 + column], half_row % 2)
      })

      expect shades.all(shade => shade == shades[0])
      shades[0]
    }))
  }

  grids
}

// The color of the swatch that a legend puts before these words.
pub fn legend_color(frame: Frame, words: Str) -> Color {
  for row in frame.runs() {
    at = row.find_where(run => run.text.starts_with(" {words}")) else continue
    if at > 0 and row[at - 1].style.background is :rgb(red, green, blue) {
      return Color { red, green, blue }
    }
  }

  panic("the legend has no {words}")
}
