// Runs the view with no terminal.
import extra/term_ui as ui
import extra/tui { Frame }
import ./app { App }
import ./design { Design }
import ./sketches { sketch }
import ./view

// Takes the cursor to the top left square.
pub const home = "HHHHHHHKKKKKK"

pub const shift_tab = "\x1b[Z"

pub fn app_with(rows: [Str]) -> App { App.new(Design.new(sketch(rows))) }

pub fn frame_after(edit app: App, keys: Str, size: (Int, Int) = (80, 24)) -> Frame {
  var session = ui.Session.new(size)
  _ = session.render((edit provider) => with ui.View = edit provider { view.show(edit app) })
  session.send_keys(keys, uses_alt: false)
  session.render((edit provider) => with ui.View = edit provider { view.show(edit app) })
}

// Types the keys, and returns the text on the screen.
pub fn press(edit app: App, keys: Str) -> Text { frame_after(edit app, keys).text() }
