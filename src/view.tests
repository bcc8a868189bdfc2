import ./design { Design }
import ./sessions { app_with, frame_after, last_row, press }
import ./sketches { sketch }

test "a window that's too small says so, and takes no paint" {
  var app = app_with([])
  expect frame_after(edit app, "f ", size: each((79, 24), (80, 23)))
    .text()
    .contains("at least 80 by 24")
  expect app.work.design.picture == app_with([]).work.design.picture
}

test "an answer doesn't hide a failed save" {
  var app = App { ..app_with([]), answers: [:message("Wrote 2 guides")], save_problem: "Not saved" }
  expect frame_after(edit app, "").text().contains("Not saved  Wrote 2 guides")
}

test "a failed save and an answer both show, whatever the window and the folder's name" {
  size = each((80, 24), (79, 24), (80, 10), (50, 5), (221, 55))
  folder = "harbor/".repeat(each(1, 6, 40))
  var app = App {
    ..app_with(["0"]),
    screen: each(Screen.all),
    save_problem: "Not saved: {folder}picture.json: the disk is full",
    answers: [:message("No guides were written: {folder}guides.html: the disk is full")],
  }

  screen = frame_after(edit app, "", size).text()
  expect screen.contains("Not saved") and screen.contains("No guides were written")
}

test "the whole question shows beside a failed save" {
  var app = App { ..app_with(["0"]), save_problem: "Not saved: picture.json: the disk is full" }
  screen = press(edit app, "x")
  expect screen.contains("Not saved") and screen.contains(clear_question)
  expect frame_after(edit app, "", (60, 10)).text().contains("Clear the whole picture? y clears")
}

fn app_with_old_guides() -> App { App.new(Design.new(sketch(["01"])), :unreadable) }

test "the warning of old guides fits on every screen, with a form, a deadlock or no picture" {
  var app = app_with_old_guides()
  typed = each("", "\tj \t\t", "xy") + each("", "\t", "\te", "\t\t")
  expect last_row(press(edit app, typed)) == old_guides
}

test "the warning of old guides gives way to a failed save, a question or an answer" {
  var app = app_with_old_guides()
  shown = each("Not saved", "No guides were written", clear_question)
  match shown {
    "Not saved" => app.save_problem = shown
    "No guides were written" => app.say(shown)
    else => app.question = :clear
  }

  expect last_row(press(edit app, "")) == shown
  app.save_problem.clear()
  expect press(edit app, "l").contains(old_guides)
}

const keys: List<Text> = [" ", " ", " ", "\r", "\t", "\t", "\x1b[Z", "\x1b\x1b"]
  + "hjklHJKL0159dnbopftxyuUer+-[]".char_list().map(key => "{key}")

test "no keys break a screen of any size, and undo takes them all back" (
  choices: List<u8>,
  columns: u8,
  rows: u8,
) {
  var app = app_with(["0147"])
  typed = choices.first_items(40).map(choice => keys[choice % keys.size])
  _ = press(edit app, typed.join(""))
  _ = frame_after(edit app, "", size: (Int(columns), Int(rows) / 3))
  for _ in typed { app.work.undo() }
  expect app.work.design == app_with(["0147"]).work.design
}

test "u on the Inks screen undoes the change, and keeps a box that's under way" {
  var app = app_with(["01"])
  expect press(edit app, "b ll\tj ").contains("Sun can't cover Sky.")
  expect press(edit app, "u").contains("Sun can cover Sky.") and app.easel.is_drawing()
}

test "away from the Paint screen, a shape that's under way makes no difference, and is kept" (
  tool: u8,
  choices: List<u8>,
) {
  screen: Screen = each(:inks, :stages)
  var plain = app_with(["0147"]), drawing = app_with(["0147"])
  _ = press(edit drawing, "{["n", "b", "o", "p"][tool % 4]} ll")
  easel = drawing.easel
  (plain.screen, drawing.screen) = (screen, screen)
  staying = keys.filter(key => key != "\t" and key != sessions.shift_tab)
  for choice in choices.first_items(20) {
    key = staying[choice % staying.size]
    expect press(edit drawing, key) == press(edit plain, key)
    expect drawing.work.design == plain.work.design and drawing.easel.draft() == easel.draft()
  }
}

test "the order has a tick before each done stage, on every screen" {
  var app = app_with(["0147"], done: [0, 1])
  expect press(edit app, each("", "\t", "\t\t"))
    .replace("[", " ")
    .replace("]", " ")
    .contains("Order  ✓Sky  ✓Sun  Red  Navy")
}
