import ./sessions { app_with, home, press }
import ./sketches { sketch }

fn painted_by(keys: Str) -> picture.Picture {
  var app = app_with([])
  _ = press(edit app, home + keys)
  app.work.design.picture
}

test "each tool paints with the chosen ink" {
  expect painted_by("3 llj ") == sketch(["222", "222"])
  expect painted_by("d9 ljl ") == sketch(["88", ".88"])
  expect painted_by("n L ") == sketch(["000000"])
  expect painted_by("o lljj ") == sketch(["000", "000", "000"])
  expect painted_by("p jj ll  ") == sketch(["0", "00", "000"])
  expect painted_by(" lj f2\r") == sketch(["11", "11"])
}

test "arrows move the cursor, and 0 paints bare paper" {
  expect painted_by(" \x1b[1;2C \x1b[D0  ") == sketch(["0000.0"])
}

test "Esc or u drops a shape that isn't finished" {
  expect painted_by(each("   ll\x1b ", "   llu ")) == sketch(["0"])
}

test "clearing the picture can be undone and redone" {
  expect painted_by("  x") == sketch([])
  expect painted_by("  xu") == sketch(["0"])
  expect painted_by("  xuU") == sketch([])
}

test "it says what's under the cursor, and what to do next" {
  var app = app_with([".3"])
  screen = press(edit app, home + "l ")
  expect screen.contains("2,1 on Sea") and screen.contains("Move to the opposite corner")
}

test "it counts the thin squares, and knows where they are in the picture" {
  var app = app_with(["070", "070"])
  expect press(edit app, "t").contains("Too thin to survive: 2 squares.") and app.marks_thin
  expect app.work.plan.value.is_ever_thin(1, 0) and not app.work.plan.value.is_ever_thin(0, 0)
}
