import ./color { Color }
import ./harbor
import ./ridges { Measures }
import ./sessions {
  app_with, frame_after, grids_on, harbor_app, home, last_row, legend_color, press, window_sizes,
}
import ./sketches { Patch, harbor_design, patchwork, sketch, steps_of }

fn painted_by(keys: Str) -> picture.Picture {
  var app = app_with([])
  _ = press(edit app, home + keys)
  app.work.design.picture
}

test "each tool paints with the chosen ink" {
  expect painted_by("3 llj ") == sketch(["222", "222"])
  expect painted_by("d9 ljl ") == sketch(["88", ".88"])
  expect painted_by("n L ") == sketch(["000000"])
  expect painted_by("o lljj ") == sketch(["000", "000", "000"])
  expect painted_by("p jj ll  ") == sketch(["0", "00", "000"])
  expect painted_by(" lj f2\r") == sketch(["11", "11"])
}

test "arrows move the cursor, and 0 paints bare paper" {
  expect painted_by(" \x1b[1;2C \x1b[D0  ") == sketch(["0000.0"])
}

test "Esc or u drops a shape that isn't finished" {
  var app = app_with([])
  _ = press(edit app, "{home}   ll" + each("\x1b", "u"))
  expect not app.easel.is_drawing()
  _ = press(edit app, " ")
  expect app.work.design.picture == sketch(["0"])
}

test "clearing the picture can be undone and redone" {
  expect painted_by("  xy") == sketch([])
  expect painted_by("  xyu") == sketch(["0"])
  expect painted_by("  xyuU") == sketch([])
}

test "on a blank picture, x asks nothing" {
  var app = app_with([])
  expect not press(edit app, "x").contains("Clear the whole picture?")
  expect painted_by("x  ") == sketch(["0"])
}

test "while a stage is done, x asks nothing, clears nothing and says why" {
  var app = harbor_app(done: [0])
  expect last_row(press(edit app, "x"))
    == "The picture can't be cleared, because of the stages that are done."
  _ = press(edit app, "y")
  expect app.work.design.picture == harbor.sketch()
}

test "it says what's under the cursor, and what to do next" {
  var app = app_with([".3"])
  screen = press(edit app, home + "l ")
  expect screen.contains("2,1 on Sea") and screen.contains("Move to the opposite corner")
}

test "it counts the thin squares, and knows where they are in the picture" {
  var app = app_with(["070", "070"])
  expect press(edit app, "t").contains("Too thin to survive: 2 squares.") and app.marks_thin
  expect app.work.plan.value.is_ever_thin(1, 0) and not app.work.plan.value.is_ever_thin(0, 0)
}

fn shown_after(edit app: App, keys: Str, size: (Int, Int) = (80, 24)) -> Grid<Color> {
  [shown] = grids_on(frame_after(edit app, keys, size)) else panic("not one grid")
  shown
}

// The picture in its inks, with the cursor where it is.
fn unmarked(app: App, painted: picture.Picture) -> Grid<Color> {
  var colors = Grid.filled_by((x, y) => app.work.design.value.color_of(painted.at(x, y)))
  colors.set(app.easel.cursor.x, app.easel.cursor.y, cursor_color)
  colors
}

test "t marks a mast where it was painted, and t again takes the marks off" {
  size = each(window_sizes)
  var app = app_with(["070", "070"])
  bare = unmarked(app, sketch(["070", "070"]))
  expect shown_after(edit app, "", size) == bare

  var marked = copy bare
  for y in 0..2 { marked.set(1, y, thin_mark.pink) }
  expect shown_after(edit app, "t", size) == marked
  expect shown_after(edit app, "t", size) == bare
}

// Finds the thin squares in the picture as it's painted, with no block and no mirror.
fn thin_in_picture(design: Design, order: [inks.Ink]) -> Set<(Int, Int)> {
  side = design.measures.ridge_mm.ceil_div(design.measures.square_mm)
  var thin = Set<(Int, Int)>()
  for stage in 0..order.size {
    inked =
      Grid.filled_by((x, y) => design.picture.at(x, y) is some(ink) and order[stage..].has(ink))
    var at_risk = copy inked
    for top in 0..=30 - side {
      for left in 0..=36 - side {
        patch = List.filled_by(side * side, at => (left + at % side, top + at / side))
        if patch.all(((x, y)) => inked.at(x, y)) {
          for (x, y) in patch { at_risk.set(x, y, false) }
        }
      }
    }

    for y, row in at_risk.rows {
      for x, is_thin in row {
        if is_thin { thin.add((x, y)) }
      }
    }
  }

  thin
}

test "t marks and counts every square that's thin at some stage, and no other" (
  patches: List<Patch>,
  measures: Measures,
) {
  design = Design { ..Design.new(patchwork(patches)), measures }
  var app = App.new(design)

  // A new design can only be printed in the shelf's order.
  thin = thin_in_picture(design, picture.inks_used(design.picture))
  var marked = unmarked(app, design.picture)
  for (x, y) in thin {
    if app.easel.cursor != (Point { x, y }) { marked.set(x, y, thin_mark.pink) }
  }

  expect shown_after(edit app, "t") == marked
  warning = if thin.is_empty() { "Too thin" } else { "Too thin to survive: {thin.size} square" }
  expect press(edit app, "").contains(warning) == not thin.is_empty()
}

test "beside a pink ink, the marks and their warning take another color" {
  var app = app_with(["070", "070"])
  app.work.change((edit design) => design.shelf[0].color = thin_mark.pink)
  var marked = unmarked(app, sketch(["070", "070"]))
  for y in 0..2 { marked.set(1, y, rgb(0x00ffff)) }
  expect shown_after(edit app, "t") == marked
  expect legend_color(frame_after(edit app, ""), "Too thin") == rgb(0x00ffff)
}

test "an unfinished shape is shown as it will be painted" {
  var app = app_with(["000"])
  drafted = shown_after(edit app, home + "l5 llj", each(window_sizes))
  expect app.easel.cursor == Point { x: 3, y: 1 }
  expect drafted == unmarked(app, sketch(["0444", ".444"]))
  expect shown_after(edit app, " ") == drafted
}

const because = "can't change, because of the stages that are done."

test "a box paints the squares that it can, as one step of undo" {
  var app = harbor_app()
  _ = press(edit app, "\t\tcycy\t")
  before = steps_of(app.work.plan.value)
  screen = press(edit app, "9 llj ")
  expect screen.contains("1 square {because}") and screen.contains("Navy  Black")

  var painted = harbor.sketch()
  for (x, y) in [(19, 15), (20, 15), (18, 16), (19, 16), (20, 16)] { painted.set(x, y, 8) }
  expect app.work.design.picture == painted and painted.at(18, 15) == 0
  after = steps_of(app.work.plan.value)
  expect after[..2] == before[..2]

  expect not press(edit app, "u").contains(because) and app.work.design.picture == harbor.sketch()
  _ = press(edit app, "u")
  expect app.work.design.value == harbor_design(done: [0, 1])
}

test "a line or a stroke only counts the squares that it would have changed, once each" {
  (paint, skipped, changed) = each(("0", 8, 0), ("1", 4, 0), ("2", 4, 2))
  var app = harbor_app(done: [0, 1])
  screen = press(edit app, "H" + paint + each("n Lll ", "d Lll ", "d LllHhh ", "p Lll  "))
  expect screen.contains("{skipped} squares {because}")

  var painted = harbor.sketch()
  for x in 13..13 + changed { painted.set(x, 15, 1) }
  expect app.work.design.picture == painted
}

test "every tool previews and paints just the squares that are still raised" {
  (keys, skipped) = each(("b llj", 3), ("o llj", 3), ("p ll j hh ", 3), ("d lljhh", 3))
  var app = app_with(["014", ".07"], done: [0, 1])
  painted = sketch(["088", ".08"])
  expect shown_after(edit app, home + "9" + keys) == unmarked(app, painted)
  expect press(edit app, " ").contains("{skipped} squares {because}")
  expect app.work.design.picture == painted
}

test "a fill of a fixed patch, or in a fixed ink, changes nothing" {
  (keys, notice) = each(("9", "2 squares"), ("1ll", "1 square"), ("0ll", "1 square"))
  var app = app_with(["001"], done: [0, 1])
  expect press(edit app, "{home}f{keys} ").contains("{notice} {because}")
  expect app.work.design.picture == sketch(["001"])
}

test "a shape that skips nothing says nothing" {
  var app = app_with(["001"], done: [0, 1])
  expect not press(edit app, home + each("1 l ", "ll9  ", "j0f ")).contains(because)
}

test "what a stroke skipped is told when another tool or screen lifts the pen" {
  var app = app_with(["01"], done: [0, 1])
  expect press(edit app, "{home}9d l" + each("b", "\t", sessions.shift_tab))
    .contains("1 square {because}")
}

test "it shows which inks are fixed, and whether the cursor's square is" {
  (done, fixed): (List<inks.Ink>, List<Str>) =
    each(([], []), ([0], ["Paper"]), ([0, 1, 4], ["Sky", "Sun", "Paper"]))
  var app = app_with(["014."], done)
  for x, name in ["Sky", "Sun", "Red", "Paper"] {
    screen = press(edit app, home + "l".repeat(x))
    expect screen.contains("{x + 1},1 on {name} (fixed)") == fixed.has(name)
    expect screen.contains("  {name} (fixed)") == fixed.has(name)
    expect screen.count("(fixed)") == fixed.size + if fixed.has(name) { 1 } else { 0 }
  }
}
