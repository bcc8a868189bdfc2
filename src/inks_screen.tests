import ./color { rgb }
import ./design { Tin }
import ./sessions { app_with, cells_of, frame_after, press }
import ./sketches { coverage_without, sketch }

const erase = "\x15"

test "Space says whether one ink covers another, and the order follows" {
  var app = app_with(["01"])
  expect press(edit app, "\tj").contains("Sun can cover Sky.")

  stuck = press(edit app, " ")
  expect stuck.contains("Sun can't cover Sky.") and stuck.contains("No order can print")
  expect press(edit app, "kl ").contains("Order  Sun  Sky")
  expect press(edit app, "uu").contains("Order  Sky  Sun")
}

test "an ink can be renamed and recolored, with letters that are shortcuts elsewhere" {
  var app = app_with(["1"])
  expect press(edit app, "\tje{erase} Turquoise \t{erase}#30d5c8\r").contains("Order  Turquoise")
  expect app.work.design.shelf[1] == Tin { name: "Turquoise", color: rgb(0x30d5c8) }
  expect app.form is none
}

test "a bad name or color is explained, and changes nothing" {
  (keys, problem) = each(
    ("{erase} \r", "needs a name"),
    ("{erase}navy\r", "Another ink has that name"),
    ("\t{erase}blue\r", "such as #1f3a5f"),
  )
  var app = app_with([])
  expect press(edit app, "\te" + keys).contains(problem)
  expect app.work.design.shelf == app_with([]).work.design.shelf
}

test "Esc leaves the ink as it was" {
  var app = app_with([])
  expect not press(edit app, "\telark\x1b").contains("Skylark") and app.form is none
}

test "names that don't fit in the order give way to digits" {
  var app = app_with(["01"])
  expect press(edit app, "\te{"y".repeat(80)}\r").contains("Order  1  2")
}

const names = ["Sky", "Sun", "Sand", "Sea", "Red", "Pine", "Umber", "Navy", "Black"]

// The screen's row for this ink, and the column that's headed by the other.
fn place_in_table(screen: Str, top: Ink, below: Ink) -> (Int, Int) {
  lines = screen.lines()
  headings =
    lines.find_where(line => line.words().list().join("") == "123456789") else panic("no headings")
  row = lines.find_where(line => line.trim().starts_with("{top + 1}  {names[top]} "))
    else panic("no row")
  (row, lines[headings].find('1' + u8(below)) else panic("no column"))
}

test "the table says what each ink on the left can cover" (refused: List<(Ink, Ink)>) {
  var app = App.new(Design { ..Design.new(sketch(["01"])), coverage: coverage_without(refused) })
  screen = press(edit app, "\t")
  for top in 0..9 {
    for below in 0..9 {
      (row, column) = place_in_table(screen, top, below)
      said = screen.lines()[row].pad_end(80)[column - 1..column + 2].trim()
      expect said == if top == below { "" } else if refused.has((top, below)) { "-" } else { "yes" }
    }
  }
}

test "Space changes the highlighted pair, and no other" {
  (top, below): (Ink, Ink) = (each(0..9), each(0..9))
  var app = App.new(Design { ..Design.new(sketch(["01"])), coverage: coverage_without([]) })
  frame = frame_after(edit app, "\t{"j".repeat(top)}{"l".repeat(below)} ")
  (row, column) = place_in_table(frame.text(), top, below)
  expect cells_of(frame)[row][column].1.reverse
  expect app.work.design.coverage
    == coverage_without(if top == below { [] } else { [(top, below)] })
}

test "a done ink isn't dim, even when it's all painted over" {
  var app = app_with(["4"], done: [1])
  frame = frame_after(edit app, "\t")
  for below in 0..3 {
    (row, column) = place_in_table(frame.text(), 4, below)
    expect cells_of(frame)[row][column].1.dim == (below != 1)
  }
}

test "a done ink has to go on covering those done before it, and every other pair is free" {
  (top, below): (Ink, Ink) = (each(0..5), each(0..5))
  design = Design {
    ..Design.new(sketch(["0134"])),
    coverage: coverage_without([]),
    done: [3, 0, 1],
  }

  var app = App.new(design)
  screen = press(edit app, "\t{"j".repeat(top)}{"l".repeat(below)} ")
  is_refused = (top, below) is (0, 3) | (1, 3) | (1, 0)
  expect screen.contains("because both stages are done, and one ink covered the other.")
    == is_refused
  expect app.work.design.coverage
    == coverage_without(if is_refused or top == below { [] } else { [(top, below)] })
}

test "a done ink can be renamed and recolored, and keeps its place" {
  var app = app_with(["014"], done: [0, 1])
  expect press(edit app, "\tje{erase}Gold\t{erase}#ffffff\r").contains("Order  ✓Sky  ✓Gold  Red")
}
