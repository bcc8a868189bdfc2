import ./design { Design }
import ./guides
import ./inks { Ink }
import ./sessions { app_with, frame_after, last_row, press }
import ./sketches { all_inks, ring_of, sketch, steps_of }

test "a window that's too small says so, and takes no paint" {
  var app = app_with([])
  expect frame_after(edit app, "f ", size: each((79, 24), (80, 23)))
    .text()
    .contains("at least 80 by 24")
  expect app.work.design.picture == app_with([]).work.design.picture
}

test "an answer doesn't hide a failed save" {
  var app = App { ..app_with([]), answers: [:message("Wrote 2 guides")], save_problem: "Not saved" }
  expect frame_after(edit app, "").text().contains("Not saved  Wrote 2 guides")
}

test "a failed save and an answer both show, whatever the window and the folder's name" {
  size = each((80, 24), (79, 24), (80, 10), (50, 5), (221, 55))
  folder = "harbor/".repeat(each(1, 6, 40))
  var app = App {
    ..app_with(["0"]),
    screen: each(Screen.all),
    save_problem: "Not saved: {folder}picture.json: the disk is full",
    answers: [:message("No guides were written: {folder}guides.html: the disk is full")],
  }

  screen = frame_after(edit app, "", size).text()
  expect screen.contains("Not saved") and screen.contains("No guides were written")
}

test "the whole question shows beside a failed save" {
  var app = App { ..app_with(["0"]), save_problem: "Not saved: picture.json: the disk is full" }
  screen = press(edit app, "x")
  expect screen.contains("Not saved") and screen.contains(clear_question)
  expect frame_after(edit app, "", (60, 10)).text().contains("Clear the whole picture? y clears")
}

fn app_with_old_guides() -> App { App.new(Design.new(sketch(["01"])), :unreadable) }

test "the warning of old guides fits on every screen, with a form, a deadlock or no picture" {
  var app = app_with_old_guides()
  typed = each("", "\tj \t\t", "xy") + each("", "\t", "\te", "\t\t")
  expect last_row(press(edit app, typed)) == old_guides
}

test "the warning of old guides gives way to a failed save, a question or an answer" {
  var app = app_with_old_guides()
  shown = each("Not saved", "No guides were written", clear_question)
  match shown {
    "Not saved" => app.save_problem = shown
    "No guides were written" => app.say(shown)
    else => app.question = :clear
  }

  expect last_row(press(edit app, "")) == shown
  app.save_problem.clear()
  expect press(edit app, "l").contains(old_guides)
}

const keys: List<Text> = [" ", " ", " ", "\r", "\t", "\t", "\x1b[Z", "\x1b\x1b"]
  + "hjklHJKL0159dnbopftxyuUer+-[]".char_list().map(key => "{key}")

test "no keys break a screen of any size, and undo takes them all back" (
  choices: List<u8>,
  columns: u8,
  rows: u8,
) {
  var app = app_with(["0147"])
  typed = choices.first_items(40).map(choice => keys[choice % keys.size])
  _ = press(edit app, typed.join(""))
  _ = frame_after(edit app, "", size: (Int(columns), Int(rows) / 3))
  for _ in typed { app.work.undo() }
  expect app.work.design == app_with(["0147"]).work.design
}

test "u on the Inks screen undoes the change, and keeps a box that's under way" {
  var app = app_with(["01"])
  expect press(edit app, "b ll\tj ").contains("Sun can't cover Sky.")
  expect press(edit app, "u").contains("Sun can cover Sky.") and app.easel.is_drawing()
}

test "away from the Paint screen, a shape that's under way makes no difference, and is kept" (
  tool: u8,
  choices: List<u8>,
) {
  screen: Screen = each(:inks, :stages)
  var plain = app_with(["0147"]), drawing = app_with(["0147"])
  _ = press(edit drawing, "{["n", "b", "o", "p"][tool % 4]} ll")
  easel = drawing.easel
  (plain.screen, drawing.screen) = (screen, screen)
  staying = keys.filter(key => key != "\t" and key != sessions.shift_tab)
  for choice in choices.first_items(20) {
    key = staying[choice % staying.size]
    expect press(edit drawing, key) == press(edit plain, key)
    expect drawing.work.design == plain.work.design and drawing.easel.draft() == easel.draft()
  }
}

test "the order has a tick before each done stage, on every screen" {
  var app = app_with(["0147"], done: [0, 1])
  expect press(edit app, each("", "\t", "\t\t"))
    .replace("[", " ")
    .replace("]", " ")
    .contains("Order  ✓Sky  ✓Sun  Red  Navy")
}

test "the order fits with its ticks, however long the names" {
  var app = app_with(["012345678"], done: [0, 1, 2, 3, 4, 5, 6, 7])
  name = "y".repeat(each(1..30))
  app.work.change((edit design) => design.shelf[0].name = name)
  line = press(edit app, "").lines()[20]
  expect line.count("✓") == 8 and (line.trim().ends_with("Black") or line.trim().ends_with("9"))
}

test "every screen names an ink that can't cover a done one, and shortens long names" {
  var app = App { ..app_with(["0123"], done: [0, 1, 3]), screen: each(Screen.all) }
  expect press(edit app, "").contains("Sand can't cover Sea, which is already printed.")

  for ink in [2, 3] {
    app.work.change((edit design) => design.shelf[ink].name.add("a".repeat(90)))
  }

  screen = press(edit app, "")
  expect screen.contains("3 Sandaa") and screen.contains("a… can't cover 4 Seaa")
  expect screen.contains("a…, which is already printed.")
}

test "a question about a stage fits, with a long name and a failed save" {
  (key, start, end) = each(
    ("c", "Is stage 2, 2 Sun", "…, cut and printed? y records it."),
    ("C", "Take back stage 1, 1 Sky", "…? y takes it back."),
  )
  var app = app_with(["01"], done: [0])
  for ink in [0, 1] {
    app.work.change((edit design) => design.shelf[ink].name.add("青".repeat(60)))
  }

  app.save_problem = each("", "Not saved: picture.json: the disk is full")
  line = last_row(press(edit app, sessions.shift_tab + key))
  expect line.contains(start) and line.ends_with(end)
  expect line.starts_with("Not saved") != app.save_problem.is_empty()
}

fn rename(edit app: App, ink: Ink, name: Str) {
  app.work.change((edit design) => design.shelf[ink].name = name)
}

test "a stage's instruction gives the numbers of inks whose names don't fit" {
  var app = sessions.harbor_app()
  rename(edit app, 1, "Caligo Safe Wash Diarylide Yellow")
  rename(edit app, 3, "Caligo Safe Wash Phthalo Blue")
  expect press(edit app, "\t\tl")
    .contains("Cut away what stays Sky, then print Caligo Safe Wash Diarylide Yellow.")
  expect press(edit app, "l")
    .contains("Cut away what stays 2 Caligo Safe Wash Dia…, then print 4 Caligo Safe Wash Pht….")

  steps = steps_of(app.work.plan.value)
  expect guides.document(app.work.design.value, steps)
    .text()
    .contains(
      "Cut away what stays Caligo Safe Wash Diarylide Yellow, then print Caligo Safe Wash Phthalo Blue."
    )
}

test "every screen tells apart two long names, of which one can't cover the other" {
  var app = sessions.harbor_app(done: [0, 1, 3])
  rename(edit app, 2, "Caligo Safe Wash Relief Ochre")
  rename(edit app, 3, "Caligo Safe Wash Relief Blue")
  screen = press(edit app, "H3  " + each("", "\t", "\t\t"))
  line = screen.lines().first_where(line => line.contains("can't cover")) else panic("none")
  expect line.trim().starts_with("3 Caligo Safe ") and line.contains("… can't cover 4 Caligo Safe ")
  expect line.trim().ends_with("…, which is already printed.")
}

test "a ring of nine long names shows every step, and its advice" {
  var app = App { ..app_with(["012345678"]), screen: :stages }
  for ink in 0..9 {
    rename(edit app, ink, "Caligo Safe Wash Relief {app.work.design.name_of(ink)}")
  }

  ring = ring_of(all_inks)
  app.work.change((edit design) => design.coverage = sketches.coverage_without(ring))
  screen = press(edit app, "")
  for (top, below) in ring {
    next = "{below + 1} Calig…"
    expect screen.contains(
      "{top + 1} Calig… can't cover {next}, so it has to be printed before {next}."
    )
  }

  expect screen.words().list().join(" ").contains("let one cover the next. C take back")
}
