// Works out what color SVG paths leave at each point, so that tests can look at a guide.
import scan
import ./color { Color, rgb }

pub const white = rgb(0xffffff)

// In the drawing's own units, from its top left corner.
pub type Spot = (F64, F64)

// The defaults are SVG's.
pub data Pen { fill: Color? = rgb(0), stroke: Color? = none, stroke_width: F64 = 1.0 }

// One run of joined lines.
data Mark { corners: List<Spot>, pen: Pen }

pub type Drawing {
  pub readonly size_mm: (Int, Int),
  pub readonly size_units: (Int, Int),
  marks: List<Mark> = [],
  // The marks that may touch each unit square, from the bottom one up.
  nearby: List<List<Size>>,
}

pub fn Drawing.new(size_mm: (Int, Int), size_units: (Int, Int)) -> Drawing {
  Drawing { size_mm, size_units, nearby: List.filled_by(size_units.0 * size_units.1, _ => []) }
}

// About one dot of an office printer.
const finest_line_mm = 0.04

// Draws over what's there already.
pub fn Drawing.draw(edit self, path: Str, pen: Pen) {
  (columns, rows) = @size_units
  expect pen.stroke is none or pen.stroke_width * F64(@size_mm.0) / F64(columns) >= finest_line_mm
  reach = pen.stroke_width / 2.0
  for corners in take read_path(path) {
    (left, right) = units_near(corners.map(corner => corner.0), reach, columns)
    (top, bottom) = units_near(corners.map(corner => corner.1), reach, rows)
    for y in top..=bottom {
      for x in left..=right { @nearby[y * columns + x].push(@marks.size) }
    }

    @marks.push(Mark { corners, pen })
  }
}

fn units_near(places: [F64], reach: F64, units: Int) -> (Int, Int) {
  (some(low), some(high)) = (places.min(), places.max()) else panic("a mark has a corner")
  ((low - reach).to_int_clamped(0, units - 1), (high + reach).to_int_clamped(0, units - 1))
}

pub fn Drawing.color_at(self, spot: Spot) -> Color {
  (some(x), some(y)) = (spot.0.floor().to_int(), spot.1.floor().to_int()) else panic("not a spot")
  for index in reverse @nearby[y * @size_units.0 + x] {
    mark = @marks[index]
    if mark.pen.stroke is some(color) and mark.passes_over(spot) { return color }
    if mark.pen.fill is some(color) and mark.surrounds(spot) { return color }
  }

  white
}

// Each line ends square, at its corners.
fn Mark.passes_over(self, spot: Spot) -> Bool {
  for at in 1..@corners.size {
    (from, to) = (@corners[at - 1], @corners[at])
    (dx, dy) = (to.0 - from.0, to.1 - from.1)
    length = (dx * dx + dy * dy).sqrt()
    along = ((spot.0 - from.0) * dx + (spot.1 - from.1) * dy) / length
    aside = ((spot.0 - from.0) * dy - (spot.1 - from.1) * dx) / length
    if 0.0 <= along <= length and aside.abs() < @pen.stroke_width / 2.0 { return true }
  }

  false
}

// Whether the outline winds around the spot.
fn Mark.surrounds(self, spot: Spot) -> Bool {
  var turns = 0
  for at, from in @corners {
    to = @corners[(at + 1) % @corners.size]
    if (from.1 <= spot.1) != (to.1 <= spot.1)
        and from.0 + (spot.1 - from.1) / (to.1 - from.1) * (to.0 - from.0) > spot.0 {
      turns += if from.1 < to.1 { 1 } else { -1 }
    }
  }

  turns != 0
}

const number_bytes = ascii_set("-.0123456789")

fn read_number(edit scanner: scan.Scanner) -> F64 {
  _ = scanner.eat(" ")
  scanner.eat_while(number_bytes).to_float() else panic("a path lacks a number")
}

// Returns the corners of each run of joined lines.
fn read_path(path: Str) -> List<List<Spot>> {
  var scanner = scan.new(path), runs = List<List<Spot>>(), at: Spot = (0.0, 0.0)
  while scanner.next() is some(command) {
    at = match command {
      'M' => (read_number(edit scanner), read_number(edit scanner))
      'm' | 'l' => (at.0 + read_number(edit scanner), at.1 + read_number(edit scanner))
      'h' => (at.0 + read_number(edit scanner), at.1)
      'v' => (at.0, at.1 + read_number(edit scanner))
      'z' => runs[runs.size - 1][0]
      else => panic("the tests can't draw the path command {command}")
    }

    if command is 'M' | 'm' { runs.push([]) }
    runs[runs.size - 1].push(at)
  }

  runs.filter(corners => corners.size > 1)
}

// Draws the path, and returns a # for each half unit that isn't white at its middle.
fn drawn(path: Str, pen: Pen) -> List<Text> {
  var drawing = Drawing.new((3, 1), (3, 1))
  drawing.draw(path, pen)
  [0.25, 0.75].map(y => {
    List
      .filled_by(6, x => if drawing.color_at((F64(x) / 2.0 + 0.25, y)) == white {
        "."
      } else {
        "#"
      })
      .join("")
  })
}

test "a fill lands where its outline goes, and not where it starts" {
  expect drawn("M1 0h1v1h-1z", Pen {}) == ["..##..", "..##.."]
  expect drawn("M1 0h-1v1h1z", Pen {}) == ["##....", "##...."]
  expect drawn("M0 0m1 0l2 1h-2z", Pen {}) == ["..#...", "..###."]
}

test "a stroke covers only its lines" {
  pen = Pen { fill: none, stroke: rgb(0), stroke_width: 0.1 }
  expect drawn("M0 .25h1m1 .75l1 -1", pen) == ["##...#", "....#."]
}
