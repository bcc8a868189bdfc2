// These tests look at the sheets as they come out of the printer, and not at their markup.
import ./color { Color }
import ./drawings { Drawing, white }
import ./grid { Grid }
import ./harbor
import ./inks { Ink }
import ./printer { Sheet }
import ./ridges { Measures }
import ./sketches { Patch, coverage_without, patchwork, sketch, steps_of }

fn sheets_for(design: Design) -> List<Sheet> {
  printer.print(document(design, steps_of(plan.make(design))).text())
}

// The colors along a square's two diagonals: at its corners, and then closer to its middle.
fn colors_in(drawing: Drawing, x: Column, y: Row) -> (List<Color>, List<Color>) {
  [corners, middle] = [0.375, 0.125].map(reach => {
    [(-reach, -reach), (reach, -reach), (-reach, reach), (reach, reach)].map(
      ((dx, dy)) => drawing.color_at((F64(x) + 0.5 + dx, F64(y) + 0.5 + dy))
    )
  }) else panic("not two rings")

  (corners, middle)
}

// How a square of the block looks, in the words that a sheet uses.
type Look = dark | dark_with_diamond | hatched | white

fn is_dark(color: Color) -> Bool { color.lightness() < 100 }

fn look_of(drawing: Drawing, x: Column, y: Row) -> Look {
  (corners, middle) = colors_in(drawing, x, y)
  all = corners + middle
  if all.all(is_dark) { return :dark }
  if all.all(color => color == white) { return :white }
  if corners.all(is_dark) and not middle.any(is_dark) { return :dark_with_diamond }
  if all.all(color => color == white or is_dark(color)) and all.count(is_dark) <= all.size / 2 {
    return :hatched
  }

  panic("nobody could tell what to do at {x},{y}")
}

fn block_on(sheet: Sheet) -> Grid<Look> {
  [_, block] = sheet.drawings else panic("not two drawings")
  expect block.size_units == (36, 30)
  Grid.filled_by((x, y) => look_of(block, x, y))
}

fn expect_small_picture(sheet: Sheet, design: Design, paper: Picture) {
  small = sheet.drawings[0]
  expect small.size_units == (36, 30)
  for y in 0..30 {
    for x in 0..36 {
      expect colors_in(small, x, y).0 == List.filled(4, design.color_of(paper.at(x, y)))
    }
  }
}

test "a sheet shows what to keep, what to cut and what's thin, mirrored" {
  [sky, navy] = sheets_for(Design.new(sketch(["07", "07"]))) else panic("not two sheets")
  expect sky.words.contains("Stage 1 of 2: Sky") and not sky.words.contains("Too thin")
  expect sky.words.contains(
    "Keep what's dark, and cut what's hatched. What's white is already gone."
  )
  expect sky.words.contains("This is already mirrored, so trace it face up.")
  expect block_on(sky)
    == Grid.filled_by((x, y) => if x >= 34 and y < 2 { Look.dark } else { :hatched })

  expect navy.words.contains("Cut away what stays Sky, then print Navy.")
  expect navy.words.contains("Too thin: 2 squares. A diamond marks each ridge under 4 mm wide")
  expect block_on(navy) == Grid.filled_by((x, y) => match (x, y) {
    (34, 0 | 1) => Look.dark_with_diamond
    (35, 0 | 1) => :hatched
    else => :white
  })
}

// The sheet's words have to agree with its drawing.
fn expect_words(sheet: Sheet, block: Grid<Look>, previous_ink: Str?, ink: Str) {
  expect sheet.words.contains(match previous_ink {
    some(_) if block.count(:hatched) == 0 =>
      "There's nothing to cut. Print the block as it is in {ink}."
    some(name) => "Cut away what stays {name}, then print {ink}."
    none if block.count(:hatched) > 0 => "Cut away what stays bare paper, then print {ink}."
    none => "There's nothing to cut yet. Print the whole block in {ink}."
  })

  diamonds = block.count(:dark_with_diamond)
  expect sheet.words.contains("Too thin") == (diamonds > 0)
  expect diamonds == 0 or sheet.words.contains("Too thin: {diamonds} square")
}

// Carves a block and prints it, knowing only what's on the sheets.
fn expect_sheets_print_the_picture(design: Design) {
  sheets = sheets_for(design)
  steps = steps_of(plan.make(design))
  expect sheets.size == Set.of(design.done + picture.inks_used(design.picture)).size

  var is_cut: Grid<Bool> = Grid.filled_by((_, _) => false)
  var paper = picture.blank(), printed = List<Ink>()
  for at, sheet in sheets {
    ink = design.shelf.find_where(
      tin => sheet.words.starts_with("Stage {at + 1} of {sheets.size}: {tin.name} ")
    ) else panic("no ink")
    expect printed.all(below => design.coverage.can_cover(ink, below))

    block = block_on(sheet)
    expect_words(
      sheet,
      block,
      printed.last().map(last => design.name_of(last)),
      design.name_of(ink),
    )
    printed.push(ink)
    for y in 0..30 {
      for x in 0..36 {
        look = block.at(x, y)
        expect (look is :white) == is_cut.at(x, y)
        expect (look is :dark_with_diamond) == steps[at].thin.at(x, y)
        if look is :hatched { is_cut.set(x, y, true) }
        if not is_cut.at(x, y) { paper.set(35 - x, y, ink) }
      }
    }

    expect_small_picture(sheet, design, paper)
  }

  expect paper == design.picture
}

test "someone who follows only the sheets prints the picture" (
  patches: List<Patch>,
  any_order: Bool,
  measures: Measures,
) {
  var design = Design.new(patchwork(patches))
  if any_order { design.coverage = coverage_without([]) }
  design.measures = measures
  expect_sheets_print_the_picture(design)
}

test "the sheets print the harbor, and a picture with all nine inks" {
  expect_sheets_print_the_picture(Design.new(each(harbor.sketch(), sketch(["012345678", "8.7"]))))
}

test "done stages have their sheets, even one whose ink is all painted over" {
  expect_sheets_print_the_picture(Design { ..Design.new(sketch(["0447", ".047"])), done: [0, 1] })
}

test "a single square to cut, or a single thin one, is told of" {
  var design = Design.new(Grid.filled_by((_, _) => some(Ink(0))))
  design.picture.set(3, 5, each(none, some(Ink(7))))
  expect_sheets_print_the_picture(design)
}

test "a sheet is the size of the block, and says so" {
  (square_mm, across, down) = each((2, 72, 60), (3, 108, 90), (4, 144, 120), (5, 180, 150))
  var design = Design.new(sketch(["0"]))
  design.measures.square_mm = square_mm
  [sheet] = sheets_for(design) else panic("not one sheet")
  expect sheet.drawings[1].size_mm == (across, down)
  expect sheet.words.contains("check that it measures {across} × {down} mm.")
}

test "the ruled lines run between the squares" {
  block = sheets_for(Design.new(sketch(["07"])))[1].drawings[1]
  for x in 1..36 { expect block.color_at((F64(x), 29.5)) != white }
  for y in 1..30 { expect block.color_at((0.5, F64(y))) != white }
}

test "an ink's name can't become markup" {
  var design = Design.new(sketch(["0"]))
  design.shelf[0].name = "<i>Sky &amp; sea"
  expect sheets_for(design)[0].words.contains("Stage 1 of 1: <i>Sky &amp; sea")
}
