import ./color { Color }
import ./design { Design }
import ./ridges { Measures }
import ./sessions { app_with, frame_after, grids_on, home, legend_color, press, window_sizes }
import ./sketches { Patch, patchwork, sketch }

fn painted_by(keys: Str) -> picture.Picture {
  var app = app_with([])
  _ = press(edit app, home + keys)
  app.work.design.picture
}

test "each tool paints with the chosen ink" {
  expect painted_by("3 llj ") == sketch(["222", "222"])
  expect painted_by("d9 ljl ") == sketch(["88", ".88"])
  expect painted_by("n L ") == sketch(["000000"])
  expect painted_by("o lljj ") == sketch(["000", "000", "000"])
  expect painted_by("p jj ll  ") == sketch(["0", "00", "000"])
  expect painted_by(" lj f2\r") == sketch(["11", "11"])
}

test "arrows move the cursor, and 0 paints bare paper" {
  expect painted_by(" \x1b[1;2C \x1b[D0  ") == sketch(["0000.0"])
}

test "Esc or u drops a shape that isn't finished" {
  expect painted_by(each("   ll\x1b ", "   llu ")) == sketch(["0"])
}

test "clearing the picture can be undone and redone" {
  expect painted_by("  xy") == sketch([])
  expect painted_by("  xyu") == sketch(["0"])
  expect painted_by("  xyuU") == sketch([])
}

test "on a blank picture, x asks nothing" {
  var app = app_with([])
  expect not press(edit app, "x").contains("Clear the whole picture?")
  expect painted_by("x  ") == sketch(["0"])
}

test "it says what's under the cursor, and what to do next" {
  var app = app_with([".3"])
  screen = press(edit app, home + "l ")
  expect screen.contains("2,1 on Sea") and screen.contains("Move to the opposite corner")
}

test "it counts the thin squares, and knows where they are in the picture" {
  var app = app_with(["070", "070"])
  expect press(edit app, "t").contains("Too thin to survive: 2 squares.") and app.marks_thin
  expect app.work.plan.value.is_ever_thin(1, 0) and not app.work.plan.value.is_ever_thin(0, 0)
}

fn shown_after(edit app: App, keys: Str, size: (Int, Int) = (80, 24)) -> Grid<Color> {
  [shown] = grids_on(frame_after(edit app, keys, size)) else panic("not one grid")
  shown
}

// The picture in its inks, with the cursor where it is.
fn unmarked(app: App, painted: picture.Picture) -> Grid<Color> {
  var colors = Grid.filled_by((x, y) => app.work.design.value.color_of(painted.at(x, y)))
  colors.set(app.easel.cursor.x, app.easel.cursor.y, cursor_color)
  colors
}

test "t marks a mast where it was painted, and t again takes the marks off" {
  size = each(window_sizes)
  var app = app_with(["070", "070"])
  bare = unmarked(app, sketch(["070", "070"]))
  expect shown_after(edit app, "", size) == bare

  var marked = copy bare
  for y in 0..2 { marked.set(1, y, thin_mark.pink) }
  expect shown_after(edit app, "t", size) == marked
  expect shown_after(edit app, "t", size) == bare
}

// Finds the thin squares in the picture as it's painted, with no block and no mirror.
fn thin_in_picture(design: Design, order: [inks.Ink]) -> Set<(Int, Int)> {
  side = design.measures.ridge_mm.ceil_div(design.measures.square_mm)
  var thin = Set<(Int, Int)>()
  for done in 0..order.size {
    inked =
      Grid.filled_by((x, y) => design.picture.at(x, y) is some(ink) and order[done..].has(ink))
    var at_risk = copy inked
    for top in 0..=30 - side {
      for left in 0..=36 - side {
        patch = List.filled_by(side * side, at => (left + at % side, top + at / side))
        if patch.all(((x, y)) => inked.at(x, y)) {
          for (x, y) in patch { at_risk.set(x, y, false) }
        }
      }
    }

    for y, row in at_risk.rows {
      for x, is_thin in row {
        if is_thin { thin.add((x, y)) }
      }
    }
  }

  thin
}

test "t marks and counts every square that's thin at some stage, and no other" (
  patches: List<Patch>,
  measures: Measures,
) {
  design = Design { ..Design.new(patchwork(patches)), measures }
  var app = App.new(design)

  // A new design can only be printed in the shelf's order.
  thin = thin_in_picture(design, picture.inks_used(design.picture))
  var marked = unmarked(app, design.picture)
  for (x, y) in thin {
    if app.easel.cursor != (Point { x, y }) { marked.set(x, y, thin_mark.pink) }
  }

  expect shown_after(edit app, "t") == marked
  warning = if thin.is_empty() { "Too thin" } else { "Too thin to survive: {thin.size} square" }
  expect press(edit app, "").contains(warning) == not thin.is_empty()
}

test "beside a pink ink, the marks and their warning take another color" {
  var app = app_with(["070", "070"])
  app.work.change((edit design) => design.shelf[0].color = thin_mark.pink)
  var marked = unmarked(app, sketch(["070", "070"]))
  for y in 0..2 { marked.set(1, y, rgb(0x00ffff)) }
  expect shown_after(edit app, "t") == marked
  expect legend_color(frame_after(edit app, ""), "Too thin") == rgb(0x00ffff)
}

test "an unfinished shape is shown as it will be painted" {
  var app = app_with(["000"])
  drafted = shown_after(edit app, home + "l5 llj", each(window_sizes))
  expect app.easel.cursor == Point { x: 3, y: 1 }
  expect drafted == unmarked(app, sketch(["0444", ".444"]))
  expect shown_after(edit app, " ") == drafted
}
