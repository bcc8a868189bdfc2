import ./grid { Grid, width }
import ./sessions {
  app_with, frame_after, grids_on, harbor_app, last_row, legend_color, press, shift_tab,
  window_sizes,
}
import ./sketches {
  Patch, all_inks, coverage_without, harbor_design, patchwork, ring_of, sketch, steps_of,
}
import ./thin_mark { pink }

test "the arrows step through the stages, and stop at each end" {
  var app = app_with(["070", "070"])
  first = press(edit app, shift_tab + "h")
  expect first.contains("stage 1 of 2") and first.contains("[Sky] Navy")
  expect first.contains("Cut away what stays bare paper, then print Sky.")
  expect first.contains("thinner than 4 mm: 0 squares")

  last = press(edit app, "lll")
  expect last.contains("stage 2 of 2") and last.contains("Sky [Navy]")
  expect last.contains("Cut away what stays Sky, then print Navy.")
  expect last.contains("thinner than 4 mm: 2 squares")
}

test "Down, j and Up step through the stages too" {
  var app = harbor_app()
  expect press(edit app, "\t\t\x1b[Bj").contains("Paper after stage 3 of 5")
  expect press(edit app, "\x1b[A").contains("Paper after stage 2 of 5")
}

test "undoing the color that's on the screen shows the stage before it" {
  var app = app_with(["0"])
  expect press(edit app, "2  {shift_tab}l").contains("stage 2 of 2")
  expect press(edit app, "u").contains("stage 1 of 1")
}

test "a blank picture has no stages, and a full one needs no first cut" {
  var app = app_with([])
  expect press(edit app, shift_tab + "l").contains("nothing to print")
  expect press(edit app, "\tf {shift_tab}").contains("There's nothing to cut yet.")
}

test "the block shows what's raised, cut and too thin" {
  app = app_with(["0777", "077."])
  design = app.work.design.value
  [_, navy] = steps_of(app.work.plan.value) else panic("not two steps")
  expect List.filled_by(5, x => block_color(design, navy, pink, width - 1 - x, 0))
    == [just_cut_colors[1], design.color_of(7), design.color_of(7), pink, gone_colors[1]]
}

test "a deadlock is explained" {
  var app = app_with(["047"])
  app.work.change((edit design) => design.coverage.set(7, 4, false))
  expect press(edit app, "").contains("No order can print these colors.")

  screen = press(edit app, shift_tab)
  expect screen.contains("Red can't cover Navy") and screen.contains("Navy can't cover Red")
  expect not screen.contains("Sky")
}

test "the longest explanation fits on the screen" {
  var app = app_with(["012345678"])
  app.work.change((edit design) => design.coverage = coverage_without(ring_of(all_inks)))
  screen = press(edit app, shift_tab)
  expect screen.count("can't cover") == 9 and screen.contains("cover the next.")
}

test "each line of an explanation has its ink's digit, and says which way the trouble goes" {
  var app = app_with(["0147"])
  refused: List<(Ink, Ink)> = [(1, 7), (7, 4), (4, 1)]
  app.work.change((edit design) => design.coverage = coverage_without(refused))
  screen = press(edit app, shift_tab)
  expect screen.lines().filter(line => line.contains("can't cover")).map(line => Text(line.trim()))
    == [
      "2  Sun can't cover Navy, so it has to be printed before Navy.",
      "8  Navy can't cover Red, so it has to be printed before Red.",
      "5  Red can't cover Sun, so it has to be printed before Sun.",
    ]
}

test "an ink that can't cover a printed one is explained, with advice" {
  var app = harbor_app()
  screen = press(edit app, "\t\tcycycy\tH3  \t\t")
  expect screen.words()
    .list()
    .join(" ")
    .contains(
      "Sand can't cover Sea, which is already printed. "
        + "Each ink is printed on top of all the inks before it, even where their shapes don't touch. "
        + "Paint the first of those out, or on the Inks screen, let it cover the second."
    )
}

test "a larger block or a steadier hand lets a ridge survive" {
  var app = app_with(["7", "7"])
  expect press(edit app, shift_tab).contains("thinner than 4 mm: 2 squares")

  larger = press(edit app, "+")
  expect larger.contains("block: 144 × 120 mm") and larger.contains("thinner than 4 mm: 0 squares")
  expect press(edit app, "-[").contains("thinner than 3 mm: 0 squares")
}

test "= makes the block larger, as + does, and u undoes that" {
  var app = harbor_app()
  expect press(edit app, "\t\t" + each("=", "+")).contains("block: 144 × 120 mm")
  expect press(edit app, "u").contains("block: 108 × 90 mm")
}

test "the measures stop at their limits" {
  var app = app_with(["0"])
  _ = press(edit app, "{shift_tab}++++]]]]]]")
  expect app.work.design.measures == Measures { square_mm: 5, ridge_mm: 8 }

  _ = press(edit app, "-----[[[[[[[[[")
  expect app.work.design.measures == Measures { square_mm: 2, ridge_mm: 1 }
}

test "while a stage is done, the block keeps its size, but the thinnest ridge is free" {
  var app = app_with(["01"], done: [0])
  screen = press(edit app, shift_tab + each("+", "=", "-"))
  expect screen.contains("The block's size can't change, because of the stages that are done.")
  expect screen.contains("block: 108 × 90 mm")
  expect press(edit app, "]").contains("thinnest ridge: 5 mm")
  expect app.work.design.measures == Measures { square_mm: 3, ridge_mm: 5 }
}

// A character is blank where its two squares are the same color, and what's cut away is checkered.
test "the screen draws the block mirrored, and the paper as it was painted" {
  var app = app_with(["00", "00", "0"])
  lines = press(edit app, shift_tab).lines().map(line => Text(line))
  expect lines[2] == "│{"▀".repeat(34)}  ││{" ".repeat(36)}│"
  expect lines[3] == "│{"▀".repeat(36)}││▀{" ".repeat(35)}│"
}

// Carves a block and prints it, knowing only the colors on the screen and their legend.
fn expect_screens_print_the_picture(design: Design, size: (Int, Int)) {
  var app = App { ..App.new(design), screen: :stages }
  steps = steps_of(plan.make(design))
  var is_cut: Grid<Bool> = Grid.filled_by((_, _) => false)
  var paper = Grid.filled_by((_, _) => color.paper_color)
  for at, step in steps {
    frame = frame_after(edit app, if at == 0 { "" } else { "l" }, size)
    [block, shown_paper] = grids_on(frame) else panic("not two grids")
    ink = legend_color(frame, "raised")
    mark = legend_color(frame, "thinner")
    expect just_cut_colors.has(legend_color(frame, "cut now"))
    expect gone_colors.has(legend_color(frame, "cut before"))
    for y in 0..30 {
      for x in 0..36 {
        seen = block.at(x, y)
        expect gone_colors.has(seen) == is_cut.at(x, y)
        expect (seen == mark) == step.thin.at(x, y)
        if just_cut_colors.has(seen) { is_cut.set(x, y, true) }
        expect (seen == ink or seen == mark) == not is_cut.at(x, y)
        if not is_cut.at(x, y) { paper.set(35 - x, y, ink) }
      }
    }

    expect shown_paper == paper
  }

  expect paper == Grid.filled_by((x, y) => design.color_of(design.picture.at(x, y)))
}

test "someone who follows only the screen prints the picture" (
  patches: List<Patch>,
  any_order: Bool,
  measures: Measures,
) {
  var design = Design { ..Design.new(patchwork(patches)), measures }
  if any_order { design.coverage = coverage_without([]) }
  expect_screens_print_the_picture(design, (80, 24))
}

test "the screen prints the harbor in a window of any size" {
  expect_screens_print_the_picture(harbor_design(), each(window_sizes))
}

test "an ink that's as pink as the marks isn't shown as thin" {
  var design = Design.new(sketch(["0777", "077."]))
  design.shelf[7].color = pink
  expect_screens_print_the_picture(design, (80, 24))
}

test "a diagonal groove shows on a block that's inked in fog gray" {
  var design = Design.new(sketch(["00000", "0.000", "00.00", "00000"]))
  design.shelf[0].color = rgb(0xc6c6c6)
  design.measures.ridge_mm = 1
  var app = App { ..App.new(design), screen: :stages }
  block = grids_on(frame_after(edit app, ""))[0]
  expect block.at(34, 1) != block.at(35, 0) and block.at(33, 2) != block.at(35, 0)
}

// How far apart two colors are in red, green or blue, whichever is most.
fn distance(a: Color, b: Color) -> Int {
  [(a.red, b.red), (a.green, b.green), (a.blue, b.blue)]
      .map(((x, y)) => (Int(x) - Int(y)).abs())
      .max()
    else 0
}

fn expect_surfaces_to_differ(ink: Color) {
  var design = Design.new(sketch(["00777", "0077."]))
  design.shelf[7].color = ink
  var app = App { ..App.new(design), screen: :stages, stage: 1 }
  frame = frame_after(edit app, "")
  block = grids_on(frame)[0]
  surfaces = [
    ("raised", [33, 32]),
    ("thinner", [31, 31]),
    ("cut now", [35, 34]),
    ("cut before", [1, 0]),
  ]
  for at, (words, columns) in surfaces {
    expect columns.any(x => block.at(x, 0) == legend_color(frame, words))
    for (_, others) in surfaces[..at] {
      expect columns.all(
        x => others.all(other => distance(block.at(x, 0), block.at(other, 0)) >= 32)
      )
    }
  }
}

test "what's raised, thin, cut now and cut before look different in any ink" (ink: Color) {
  expect_surfaces_to_differ(ink)
}

test "they look different in every gray" {
  level = u8(5 * each(0..52))
  expect_surfaces_to_differ(Color { red: level, green: level, blue: level })
}

test "c shows the first stage that isn't done and asks, and y records it" {
  var app = harbor_app(done: [0])
  asked = press(edit app, shift_tab + each("h", "lll") + "c")
  expect last_row(asked) == "Is stage 2, Sun, cut and printed? y records it."
  expect asked.contains("stage 2 of 5") and app.work.design.done == [0]
  expect press(edit app, "y").contains("Order  ✓Sky [✓Sun] Sea  Red  Navy")
}

test "a print opens at the first stage that isn't done, or else at the last" {
  count = each(0..=5)
  harbor_order: List<Ink> = [0, 1, 3, 4, 7]
  var app = harbor_app(done: harbor_order[..count])
  expect press(edit app, shift_tab).contains("stage {min(count + 1, 5)} of 5")
}

test "either y empties the undo and the redo history" {
  var app = harbor_app(done: [0])
  _ = press(edit app, shift_tab + "]]u" + each("cy", "Cy"))
  design = copy app.work.design
  _ = press(edit app, each("u", "U"))
  expect app.work.design == design and design.measures.ridge_mm == 5
}

test "the order is held until its stage is taken back" {
  var app = harbor_app()
  expect press(edit app, "{shift_tab}cy{shift_tab}l ").contains("Order  ✓Sky  Sun")
  expect last_row(press(edit app, "\tC")) == "Take back stage 1, Sky? y takes it back."
  expect press(edit app, "y").contains("Order [Sun] Sky")
  expect press(edit app, "u").contains("Order [Sun] Sky") and app.work.design.done.is_empty()
  expect press(edit app, "C").contains("There's nothing to take back")
}

test "c refuses on a blank picture, or with a ring of inks" {
  (row, reason) = each(("", "no stage is left"), ("01", "there's no plan"))
  var app = app_with([row])
  app.work.change((edit design) => design.coverage.set(1, 0, false))
  expect press(edit app, shift_tab + "c").contains(reason)
  _ = press(edit app, "y")
  expect app.work.design.done.is_empty()
}

test "an ink that's all painted over holds up the plan, until it's taken back" {
  var app = harbor_app()
  _ = press(edit app, "xy2f b8 lljj {shift_tab}cy\t5fll ")
  screen = press(edit app, shift_tab + "l")
  expect screen.contains("Order  ✓Sun [Red] Navy") and screen.contains("There's nothing to cut.")
  expect press(edit app, shift_tab + "jjjjl ")
    .contains("Red can't cover Sun, which is already printed.")
  expect press(edit app, "\t").contains("C take back")
  expect press(edit app, "Cy").contains("Order  Red [Navy]")
}

test "the keys for recording are in the help, beside the largest measures" {
  var app = harbor_app()
  lines = press(edit app, shift_tab + "++]]]]").lines().map(line => Text(line.trim()))
  expect lines[21] == "arrows stage  - + block: 180 × 150 mm  [ ] thinnest ridge: 8 mm  c record"
  expect lines[22] == "C take back  Tab next screen  u undo  U redo  g write the guides  q quit"
}
