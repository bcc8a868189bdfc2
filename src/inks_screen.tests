import ./color { rgb }
import ./design { Tin }
import ./sessions { app_with, cells_of, frame_after, harbor_app, last_row, press }
import ./sketches { coverage_without, harbor_design, sketch }

const erase = "\x15"

test "Space says whether one ink covers another, and the order follows" {
  var app = app_with(["01"])
  expect press(edit app, "\tj").contains("Sun can cover Sky.")

  deadlocked = press(edit app, " ")
  expect deadlocked.contains("Sun can't cover Sky.") and deadlocked.contains("No order can print")
  expect press(edit app, "kl ").contains("Order  Sun  Sky")
  expect press(edit app, "uu").contains("Order  Sky  Sun")
}

test "Shift moves only one cell, and Enter does as Space does" {
  var app = harbor_app()
  expect press(edit app, "\t\x1b[1;2BJ\x1b[1;2C").contains("Sand can cover Sun.")
  expect press(edit app, "\r").contains("Sand can't cover Sun.")
}

test "an ink can be renamed and recolored, with letters that are shortcuts elsewhere" {
  var app = app_with(["1"])
  expect press(edit app, "\tje{erase} Turquoise \t{erase}#30d5c8\r").contains("Order  Turquoise")
  expect app.work.design.shelf[1] == Tin { name: "Turquoise", color: rgb(0x30d5c8) }
  expect app.form is none
}

test "a bad name or color is explained, and changes nothing" {
  (keys, problem) = each(
    ("{erase} \r", "needs a name"),
    ("{erase}navy\r", "Another ink has that name"),
    ("\t{erase}blue\r", "such as #1f3a5f"),
  )
  var app = app_with([])
  expect press(edit app, "\te" + keys).contains(problem)
  expect app.work.design.shelf == app_with([]).work.design.shelf
}

test "a color needs all six digits, but no #, and may have capitals and spaces around it" {
  var app = harbor_app()
  expect press(edit app, "\te\t{erase}#4040\r").contains("Write the color in hex, such as #1f3a5f.")

  // Each press is a new session, in which the name has the focus.
  expect not press(edit app, "\t{erase} 1F3A5F \r").contains("Esc cancel")
  expect press(edit app, "e").contains("Color  #1f3a5f ")
}

test "Esc leaves the ink as it was" {
  var app = app_with([])
  expect not press(edit app, "\telark\x1b").contains("Skylark") and app.form is none
}

const names = ["Sky", "Sun", "Sand", "Sea", "Red", "Pine", "Umber", "Navy", "Black"]

// The screen's row for this ink, and the column that's headed by the other.
fn place_in_table(screen: Str, top: Ink, below: Ink) -> (Int, Int) {
  lines = screen.lines()
  headings =
    lines.find_where(line => line.words().list().join("") == "123456789") else panic("no headings")
  row = lines.find_where(line => line.trim().starts_with("{top + 1}  {names[top]} "))
    else panic("no row")
  (row, lines[headings].find('1' + u8(below)) else panic("no column"))
}

test "the table says what each ink on the left can cover" (refused: List<(Ink, Ink)>) {
  var app = App.new(Design { ..Design.new(sketch(["01"])), coverage: coverage_without(refused) })
  screen = press(edit app, "\t")
  for top in 0..9 {
    for below in 0..9 {
      (row, column) = place_in_table(screen, top, below)
      said = screen.lines()[row].pad_end(80)[column - 1..column + 2].trim()
      expect said == if top == below { "" } else if refused.has((top, below)) { "-" } else { "yes" }
    }
  }
}

test "Space changes the highlighted pair, and no other" {
  (top, below): (Ink, Ink) = (each(0..9), each(0..9))
  var app = App.new(Design { ..Design.new(sketch(["01"])), coverage: coverage_without([]) })
  frame = frame_after(edit app, "\t{"j".repeat(top)}{"l".repeat(below)} ")
  (row, column) = place_in_table(frame.text(), top, below)
  expect cells_of(frame)[row][column].1.reverse
  expect app.work.design.coverage
    == coverage_without(if top == below { [] } else { [(top, below)] })
}

test "a done ink isn't dim, even when it's all painted over" {
  var app = app_with(["4"], done: [1])
  frame = frame_after(edit app, "\t")
  for below in 0..3 {
    (row, column) = place_in_table(frame.text(), 4, below)
    expect cells_of(frame)[row][column].1.dim == (below != 1)
  }
}

test "a done ink has to go on covering those done before it, and every other pair is free" {
  (top, below): (Ink, Ink) = (each(0..5), each(0..5))
  design = Design {
    ..Design.new(sketch(["0134"])),
    coverage: coverage_without([]),
    done: [3, 0, 1],
  }

  var app = App.new(design)
  screen = press(edit app, "\t{"j".repeat(top)}{"l".repeat(below)} ")
  is_refused = (top, below) is (0, 3) | (1, 3) | (1, 0)
  expect screen.contains("because both stages are done, and one ink covered the other.")
    == is_refused
  expect app.work.design.coverage
    == coverage_without(if is_refused or top == below { [] } else { [(top, below)] })
}

test "a done ink can be renamed and recolored, and keeps its place" {
  var app = app_with(["014"], done: [0, 1])
  expect press(edit app, "\tje{erase}Gold\t{erase}#ffffff\r").contains("Order  ✓Sky  ✓Gold  Red")
}

const already_follow = "The coverings already follow this ink's color."

// The keys that change the color of the ink on the left.
fn recolor(hex: Str) -> Text { "e\t{erase}{hex}\r" }

// The numbers of the inks that this one covers, and of those that cover it.
fn coverings_of(app: App, ink: Ink) -> (List<Int>, List<Int>) {
  coverage = app.work.design.coverage
  numbers = List.filled_by(9, other => other + 1)
  (
    numbers.filter(number => coverage.can_cover(ink, number - 1)),
    numbers.filter(number => coverage.can_cover(number - 1, ink)),
  )
}

test "r sets an ink's coverings from its color, as one step of undo" {
  var app = harbor_app()
  expect press(edit app, "\t" + recolor("#404040")).contains("Order  Sky  Sun  Sea  Red  Navy")
  gray = app.work.design
  expect gray.coverage == harbor_design().coverage

  screen = press(edit app, "r")
  expect last_row(screen) == "12 coverings changed."
  expect screen.contains("Order  Sun  Sea  Red  Sky  Navy")
  expect coverings_of(app, 0) == ([2, 3, 4, 5, 6, 7], [8, 9])
  covered = app.work.design

  expect last_row(press(edit app, "r")) == already_follow
  expect press(edit app, "u").contains("Order  Sky  Sun  Sea  Red  Navy")
  expect app.work.design == gray and gray.shelf[0].color == rgb(0x404040)
  expect press(edit app, "U").contains("Order  Sun  Sea  Red  Sky  Navy")
  expect app.work.design == covered
}

test "after r, inks that are equally light can each cover the other, whatever the column" {
  var app = harbor_app()
  black = coverings_of(app, 8)

  // The second isn't Sun's color, but rounds down to the same lightness.
  _ = press(edit app, "\tjj" + recolor(each("#f5c542", "#c4c4c4")))
  expect last_row(press(edit app, "l".repeat(each(0..9)) + "r")) == "1 covering changed."
  expect app.work.design.coverage.can_cover(1, 2) and app.work.design.coverage.can_cover(2, 1)
  expect coverings_of(app, 8) == black
}

test "r leaves the coverings between other inks alone" {
  var app = harbor_app()
  screen = press(edit app, "\tl jjjjjjj{recolor("#ffffff")}r")
  expect last_row(screen) == "14 coverings changed."
  expect coverings_of(app, 7) == ([], [1, 2, 3, 4, 5, 6, 7, 9])
  expect app.work.design.coverage.can_cover(0, 1)
  expect screen.contains("Order  Navy  Sun  Sky  Sea  Red")
}

test "r works without a plan, and can bring it back" {
  var app = harbor_app()
  expect press(edit app, "\tj ").contains("No order can print")
  deadlocked = app.work.design
  expect last_row(press(edit app, "jjjr")) == already_follow and app.work.design == deadlocked

  screen = press(edit app, "kkkr")
  expect last_row(screen) == "1 covering changed."
  expect screen.contains("Order  Sky  Sun  Sea  Red  Navy")
}

test "r lets a done ink go on covering one that it was printed over, and says so" {
  // Either Sky becomes darker than Sun, or Sun becomes lighter than Sky.
  (keys, first_answer) = each(
    (recolor("#c0c0c0"), "1 covering changed."),
    (recolor("#404040"), "11 coverings changed."),
    ("j" + recolor("#ffffff"), "1 covering changed."),
  )
  var app = harbor_app(done: [0, 1])
  expect last_row(press(edit app, "\t{keys}r"))
    == "{first_answer} 1 can't change, because of the stages that are done."
  expect app.work.design.coverage.can_cover(1, 0) and app.work.design.done == [0, 1]
  expect last_row(press(edit app, "r"))
    == "1 covering can't change, because of the stages that are done."

  expect press(edit app, "u").contains("Order  ✓Sky  ✓Sun  Sea  Red  Navy")
  expect app.work.design.coverage == harbor_design().coverage
}

test "r counts each covering that the done stages keep" {
  var app = harbor_app()
  expect last_row(press(edit app, "\t\tcycycy\t\t{recolor("#404040")}r"))
    == "10 coverings changed. 2 can't change, because of the stages that are done."
  expect last_row(press(edit app, "r"))
    == "2 coverings can't change, because of the stages that are done."
}

test "like Space, r may leave an ink unable to cover a done one" {
  var app = harbor_app(done: [0])
  screen = press(edit app, "\t{recolor("#404040")}r")
  expect last_row(screen) == "12 coverings changed."
  expect screen.contains("Sun can't cover Sky, which is already printed.")
}

test "the help has r, and fits" {
  var app = harbor_app()
  expect press(edit app, "\t").lines()[21].trim()
    == "arrows move  Space yes or no  e edit the ink on the left  r set from its color"
}

test "an r that changes nothing leaves the redo as it was" {
  var app = harbor_app()
  expect last_row(press(edit app, "\tj ur")) == already_follow
  expect press(edit app, "U").contains("Sun can't cover Sky.")
}

// There are few grays, so that ties are common.
type Gray = Int where 0 <= it <= 3
type DoneCount = Int where 0 <= it <= 8

test "r follows the colors in just one row and column, counts the cells, and is undone by one u" (
  grays: [Gray; 9],
  refused: List<(Ink, Ink)>,
  ink: Ink,
  column: Ink,
  done_count: DoneCount,
) {
  done = List.filled_by(done_count, at => Ink(at))
  before = Design {
    ..Design.new(sketch(["018"])),
    shelf: List.filled_by(9, at => Tin { name: names[at], color: rgb(0x404040 * u32(grays[at])) }),
    coverage: coverage_without(refused.filter(((top, below)) => not (below < top < done_count))),
    done,
  }

  var expected = copy before, changed = 0, kept = 0
  for top in 0..9 {
    for below in 0..9 {
      if (top == ink) == (below == ink) { continue }
      is_lighter = grays[top] > grays[below]
      if is_lighter and below < top < done_count {
        kept += 1
      } else {
        expected.coverage.set(top, below, not is_lighter)
        if before.coverage.can_cover(top, below) == is_lighter { changed += 1 }
      }
    }
  }

  var app = App { ..App.new(before), screen: :inks, top: ink, below: column }
  answer = last_row(press(edit app, "r"))
  expect app.work.design.value == expected
  expect answer.words().filter_map(word => word.to_int()) == [changed, kept].filter(n => n > 0)
  expect (answer == already_follow) == (changed + kept == 0)
  expect answer.ends_with("the stages that are done.") == (kept > 0)

  _ = press(edit app, "u")
  expect app.work.design.value == before
  _ = press(edit app, "U")
  expect app.work.design.value == expected
}
