import ./color { rgb }
import ./design { Tin }
import ./sessions { app_with, press }

const erase = "\x15"

test "Space says whether one ink covers another, and the order follows" {
  var app = app_with(["01"])
  expect press(edit app, "\tj").contains("Sun can cover Sky.")

  stuck = press(edit app, " ")
  expect stuck.contains("Sun can't cover Sky.") and stuck.contains("No order can print")
  expect press(edit app, "kl ").contains("Order  Sun  Sky")
  expect press(edit app, "uu").contains("Order  Sky  Sun")
}

test "an ink can be renamed and recolored, with letters that are shortcuts elsewhere" {
  var app = app_with(["1"])
  expect press(edit app, "\tje{erase} Turquoise \t{erase}#30d5c8\r").contains("Order  Turquoise")
  expect app.work.design.shelf[1] == Tin { name: "Turquoise", color: rgb(0x30d5c8) }
  expect app.form is none
}

test "a bad name or color is explained, and changes nothing" {
  (keys, problem) = each(
    ("{erase} \r", "needs a name"),
    ("{erase}navy\r", "Another ink has that name"),
    ("\t{erase}blue\r", "such as #1f3a5f"),
  )
  var app = app_with([])
  expect press(edit app, "\te" + keys).contains(problem)
  expect app.work.design.shelf == app_with([]).work.design.shelf
}

test "Esc leaves the ink as it was" {
  var app = app_with([])
  expect not press(edit app, "\telark\x1b").contains("Skylark") and app.form is none
}

test "names that don't fit in the order give way to digits" {
  var app = app_with(["01"])
  expect press(edit app, "\te{"y".repeat(80)}\r").contains("Order  1  2")
}
