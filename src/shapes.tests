import ./sketches { sketch }

fn at(x: Column, y: Row) -> Point { Point { x, y } }

fn drawn(shape: Shape, over: [Str] = []) -> Picture {
  var painted = sketch(over)
  draw(edit painted, shape, 1)
  painted
}

test "a stroke joins its points" {
  expect drawn(:stroke([at(1, 0)])) == sketch([".1"])
  expect drawn(:stroke([at(0, 0), at(5, 2), at(5, 0)])) == sketch(["11...1", "..11.1", "....11"])
}

test "a box takes any two opposite corners" {
  expect drawn(:box(at(3, 0), at(1, 1))) == sketch([".111", ".111"])
}

test "an oval is rounded" {
  expect drawn(:oval(at(0, 0), at(5, 3))) == sketch([".1111.", "111111", "111111", ".1111."])
}

test "a polygon is filled, except for a notch" {
  expect drawn(:polygon([at(0, 0), at(4, 4), at(0, 4)]))
    == sketch(["1", "11", "111", "1111", "11111"])
  expect drawn(:polygon([at(0, 0), at(2, 2), at(4, 0), at(4, 4), at(0, 4)]))
    == sketch(["1...1", "11.11", "11111", "11111", "11111"])
}

test "a fill stops at a diagonal line" {
  expect drawn(:flood(at(0, 0)), over: ["..2", ".2", "2"]) == sketch(["112", "12", "2"])
  expect drawn(:flood(at(0, 0))).count(1) == width * height
}

test "a line is the same from either end" (a: Point, b: Point) {
  expect drawn(:stroke([a, b])) == drawn(:stroke([b, a]))
}

test "an oval reaches every row and column of its box" (a: Point, b: Point) {
  squares = squares_of(:oval(a, b), picture.blank())
  expect Set.of(squares.map(point => point.x)).size == (a.x - b.x).abs() + 1
  expect Set.of(squares.map(point => point.y)).size == (a.y - b.y).abs() + 1
}

test "a shape adds only its own paint" (shape: Shape) {
  painted = drawn(shape)
  expect painted.count(1) + painted.count(none) == width * height
}
