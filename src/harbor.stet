// The sketch that a new print starts with.
import ./picture { Paint, Picture }
import ./shapes { Point, Shape }

const sky: Paint = 0
const sun: Paint = 1
const sea: Paint = 3
const red: Paint = 4
const navy: Paint = 7

fn at(x: Int, y: Int) -> Point { Point { x, y } }

// The mast is left one square wide, to show what a thin ridge looks like.
const strokes: List<(Paint, Shape)> = [
  (sky, :box(at(0, 0), at(35, 29))),
  (sun, :oval(at(18, 13), at(27, 22))),
  (sea, :box(at(0, 19), at(35, 29))),
  // The sun on the water, and a cloud.
  (sun, :box(at(20, 21), at(25, 21))),
  (sun, :box(at(22, 24), at(25, 24))),
  (sky, :box(at(26, 27), at(32, 27))),
  (none, :oval(at(17, 4), at(26, 6))),
  (none, :oval(at(20, 2), at(24, 5))),
  // The lighthouse, on its quay.
  (none, :box(at(30, 8), at(33, 18))),
  (red, :box(at(30, 11), at(33, 12))),
  (red, :box(at(30, 15), at(33, 16))),
  (sun, :box(at(30, 6), at(33, 7))),
  (navy, :box(at(30, 4), at(33, 5))),
  (navy, :box(at(31, 3), at(32, 3))),
  (navy, :box(at(28, 19), at(35, 22))),
  // The boat.
  (none, :polygon([at(8, 7), at(8, 19), at(2, 19)])),
  (red, :polygon([at(10, 5), at(16, 19), at(10, 19)])),
  (navy, :stroke([at(9, 3), at(9, 22)])),
  (navy, :polygon([at(2, 22), at(17, 22), at(15, 25), at(4, 25)])),
]

pub fn sketch() -> Picture {
  var painted = picture.blank()
  for (paint, shape) in strokes { shapes.draw(edit painted, shape, paint) }
  painted
}
