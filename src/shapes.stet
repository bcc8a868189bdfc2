// The flat shapes that a member can paint.
import ./grid { Column, Grid, Row, height, width }
import ./picture { Paint, Picture }

pub data Point { x: Column, y: Row }

pub type Shape =
  // Straight lines from each point to the next.
  | stroke(List<Point>)
  // A box or an oval is given by two opposite corners.
  | box(Point, Point)
  | oval(Point, Point)
  | polygon(List<Point>)
  // The patch of one color that the point is in.
  | flood(Point)

pub fn draw(edit painted: Picture, shape: Shape, paint: Paint) {
  for point in squares_of(shape, painted) { painted.set(point.x, point.y, paint) }
}

pub fn squares_of(shape: Shape, painted: Picture) -> List<Point> {
  match shape {
    :stroke(points) => stroke_through(points)
    :box(a, b) => box_between(a, b)
    :oval(a, b) => box_between(a, b).filter(point => is_in_oval(point, a, b))
    :polygon(corners) => {
      outline = stroke_through(corners + corners.first_items(1))
      everywhere = box_between(Point { x: 0, y: 0 }, Point { x: width - 1, y: height - 1 })
      outline + everywhere.filter(point => is_in_polygon(point, corners))
    }
    :flood(start) => patch_around(start, painted)
  }
}

fn stroke_through(points: [Point]) -> List<Point> {
  var squares = copy points
  for at in 1..points.size {
    (from, to) = (points[at - 1], points[at])
    steps = max((to.x - from.x).abs(), (to.y - from.y).abs())
    for step in 1..steps {
      squares.push(Point {
        x: part_way(from.x, to.x, step, steps),
        y: part_way(from.y, to.y, step, steps),
      })
    }
  }

  squares
}

// Rounds to the nearest square, in the same way from either end.
fn part_way(from: Int, to: Int, step: Int, steps: Int) -> Int {
  (2 * (from * (steps - step) + to * step) + steps) / (2 * steps)
}

fn box_between(a: Point, b: Point) -> List<Point> {
  var squares = List<Point>()
  for y in min(a.y, b.y)..=max(a.y, b.y) {
    for x in min(a.x, b.x)..=max(a.x, b.x) { squares.push(Point { x, y }) }
  }

  squares
}

// Measures in half squares from the middle of the box. The middle rows and columns always count, so
// that a narrow oval still reaches all four sides.
fn is_in_oval(point: Point, a: Point, b: Point) -> Bool {
  (dx, dy) = (2 * point.x - a.x - b.x, 2 * point.y - a.y - b.y)
  (across, down) = ((a.x - b.x).abs() + 1, (a.y - b.y).abs() + 1)
  dx.abs() <= 1
    or dy.abs() <= 1
    or (dx * down).pow(2) + (dy * across).pow(2) <= (across * down).pow(2)
}

// A point is inside if an odd number of edges pass to its right.
fn is_in_polygon(point: Point, corners: [Point]) -> Bool {
  var is_inside = false
  for at, from in corners {
    to = corners[(at + 1) % corners.size]
    (upper, lower) = if from.y < to.y { (from, to) } else { (to, from) }
    if upper.y <= point.y < lower.y
        and (point.x - upper.x) * (lower.y - upper.y) < (lower.x - upper.x) * (point.y - upper.y) {
      is_inside = not is_inside
    }
  }

  is_inside
}

// Squares that only meet at a corner aren't joined, so a diagonal line holds a fill in.
fn patch_around(start: Point, painted: Picture) -> List<Point> {
  paint = painted.at(start.x, start.y)
  var patch = List<Point>(), seen: Grid<Bool> = Grid.filled_by((_, _) => false)
  var pending: List<Point> = [start]
  while pending.pop() is some(point) {
    if seen.at(point.x, point.y) or painted.at(point.x, point.y) != paint { continue }
    seen.set(point.x, point.y, true)
    patch.push(point)
    for (dx, dy) in [(-1, 0), (1, 0), (0, -1), (0, 1)] { pending.push(point.moved(dx, dy)) }
  }

  patch
}

// Stops at the picture's edge.
pub fn Point.moved(self, dx: Int, dy: Int) -> Point {
  Point { x: (@x + dx).clamp(0, width - 1), y: (@y + dy).clamp(0, height - 1) }
}
