// Everything that the member decides about a print.
import ./color { Color, paper_color, rgb }
import ./grid { Column, Row }
import ./inks { Coverage, Ink, ink_count }
import ./picture { Paint, Picture }
import ./progress { Change }
import ./ridges { Measures, SquareMm }
import ./shapes { Point, Shape }

pub data Tin { name: Text, color: Color }

pub data Design {
  picture: Picture,
  shelf: List<Tin>,
  coverage: Coverage,
  measures: Measures,
  // The inks of the stages that are cut and printed, from first to last.
  done: List<Ink> = [],
} where shelf.size == ink_count and progress.could_have_happened(done, picture, coverage)

// These stay distinct on a terminal that has only 256 colors.
const starting_shelf: List<Tin> = [
  Tin { name: "Sky", color: rgb(0xb5dcec) },
  Tin { name: "Sun", color: rgb(0xf5c542) },
  Tin { name: "Sand", color: rgb(0xd9a066) },
  Tin { name: "Sea", color: rgb(0x4590b0) },
  Tin { name: "Red", color: rgb(0xd62e2a) },
  Tin { name: "Pine", color: rgb(0x207a48) },
  Tin { name: "Umber", color: rgb(0x7a4a1e) },
  Tin { name: "Navy", color: rgb(0x142c6e) },
  Tin { name: "Black", color: rgb(0x1b1b1f) },
]

// Until the member says otherwise, an ink covers just those that are lighter.
pub fn Design.new(take picture: Picture) -> Design {
  var coverage = Coverage.new()
  for top, top_tin in starting_shelf {
    for below, below_tin in starting_shelf {
      coverage.set(top, below, top_tin.color.lightness() < below_tin.color.lightness())
    }
  }

  Design { picture, shelf: starting_shelf, coverage, measures: Measures {} }
}

pub fn Design.name_of(self, paint: Paint) -> Str {
  if paint is some(ink) { @shelf[ink].name } else { "Paper" }
}

pub fn Design.names(self) -> List<Text> { @shelf.map(tin => tin.name) }

pub fn Design.color_of(self, paint: Paint) -> Color {
  if paint is some(ink) { @shelf[ink].color } else { paper_color }
}

// Whether this square of the picture was raised for a stage that's done.
pub spec fn Design.was_raised(self, stage: Int, x: Column, y: Row) -> Bool {
  @picture.at(x, y) is some(ink) and not @done[..stage].has(ink)
}

// The same stages are done, with the same raised squares, on a block of the same size.
pub spec fn keeps_done_stages(was: Design, now: Design) -> Bool {
  now.done == was.done and every stage in 0..was.done.size {
    now.measures.square_mm == was.measures.square_mm
      and every x: Column, y: Row { now.was_raised(stage, x, y) == was.was_raised(stage, x, y) }
  }
}

pub fn Design.is_fixed(self, paint: Paint) -> Bool { progress.is_fixed(@done, paint) }

pub fn Design.can_paint(self, point: Point, paint: Paint) -> Bool {
  not @is_fixed(paint) and not @is_fixed(@picture.at(point.x, point.y))
}

// Paints the squares that it can, and returns how many others it would have changed.
pub fn Design.draw(edit self, shape: Shape, paint: Paint) -> Size {
  claim keeps_done_stages(old self, self)

  // A stroke may cross a square more than once.
  var painted = copy @picture, skipped = Set<Point>()
  for point in shapes.squares_of(shape, @picture) {
    if @can_paint(point, paint) {
      painted.set(point.x, point.y, paint)
    } else if @picture.at(point.x, point.y) != paint {
      skipped.add(point)
    }
  }

  @picture = painted
  skipped.size
}

// Returns false if the done stages forbid it. A size that would be out of range is left as it is.
pub fn Design.apply(edit self, change: Change) -> Bool {
  claim keeps_done_stages(old self, self)

  if progress.forbids(@done, change) { return false }
  match change {
    :clear => @picture = picture.blank()
    :resize_block(by) => if SquareMm.of(@measures.square_mm + by) is some(mm) {
      @measures.square_mm = mm
    }
    :flip_covering(top, below) => @coverage.set(top, below, not @coverage.can_cover(top, below))
  }

  // allow(slow-guard): the done stages are checked once for each key.
  true
}

// Nothing differs but coverings between this ink and another.
pub spec fn differs_only_around(ink: Ink, was: Design, now: Design) -> Bool {
  (now.picture, now.measures) == (was.picture, was.measures)
    and now.shelf == was.shelf
    and now.done == was.done
    and every top: Ink, below: Ink {
      (top == ink) != (below == ink)
        or now.coverage.can_cover(top, below) == was.coverage.can_cover(top, below)
    }
}

spec fn Design.ought_to_cover(self, top: Ink, below: Ink) -> Bool {
  is_lighter = @shelf[top].color.lightness() > @shelf[below].color.lightness()
  is_printed = any later in 0..@done.size { @done[later] == top and @done[..later].has(below) }
  is_printed or not is_lighter
}

spec fn Design.follows_colors(self, coverage: Coverage, a: Ink, b: Ink) -> Bool {
  a == b
    or (coverage.can_cover(a, b) == @ought_to_cover(a, b)
      and coverage.can_cover(b, a) == @ought_to_cover(b, a))
}

// Of the coverings that didn't follow the colors, how many were changed, and how many had to be
// kept for the stages that are done.
pub data Tally { changed: Size = 0, kept: Size = 0 }

// Between this ink and each other one, the darker covers the lighter, and equals cover each other.
// But a done ink goes on covering those that it was printed over.
pub fn Design.cover_by_color(edit self, ink: Ink) -> Tally {
  claim differs_only_around(ink, old self, self)
  claim every other: Ink { @follows_colors(@coverage, ink, other) }

  // So the check of the done stages can't fail, whatever the colors.
  claim never panics

  var coverage = @coverage, tally = Tally {}
  for other in 0..ink_count {
    if other == ink { continue }
    @set_by_color(ink, other, edit coverage, edit tally)
    @set_by_color(other, ink, edit coverage, edit tally)
  }

  @coverage = coverage
  tally
}

fn Design.set_by_color(self, top: Ink, below: Ink, edit coverage: Coverage, edit tally: Tally) {
  proved require if progress.was_printed_over(@done, top, below) { coverage.can_cover(top, below) }
  claim coverage.can_cover(top, below) == @ought_to_cover(top, below)

  should_cover = @color_of(top).lightness() <= @color_of(below).lightness()
  if coverage.can_cover(top, below) == should_cover { return }
  if progress.was_printed_over(@done, top, below) {
    tally.kept += 1
  } else {
    coverage.set(top, below, should_cover)
    tally.changed += 1
  }
}
