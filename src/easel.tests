fn at(x: Int, y: Int) -> Point { Point { x: width / 2 + x, y: height / 2 + y } }

// Picks the tool, presses Space and moves right and then down.
fn begun_with(tool: Tool) -> Easel {
  var easel = Easel.new()
  easel.pick(tool)
  expect easel.mark() is none
  easel.move_by(2, 0)
  easel.move_by(0, 1)
  easel
}

test "the pen follows the cursor, and a line goes straight to it" {
  expect begun_with(:pen).draft() == :stroke([at(0, 0), at(0, 0), at(2, 0), at(2, 1)])
  expect begun_with(:line).draft() == :stroke([at(0, 0), at(2, 1)])
}

test "a second Space finishes a box" {
  var easel = begun_with(:box)
  expect easel.mark() == :box(at(0, 0), at(2, 1))
  expect easel.draft() is none
}

test "a polygon goes on until Space is pressed twice in one place" {
  var easel = begun_with(:polygon)
  expect easel.mark() is none
  expect easel.mark() == :polygon([at(0, 0), at(2, 1), at(2, 1)])
}

test "changing the tool drops the shape" {
  var easel = begun_with(:oval)
  easel.pick(:fill)
  expect not easel.is_drawing() and easel.mark() == :flood(at(2, 1))
}
