// How the screens show inks with long names.
import ./app { App, Screen }
import ./design { Design, Tin }
import ./grid { Grid }
import ./guides
import ./inks { Ink }
import ./picture { Picture }
import ./ridges
import ./sessions { app_with, frame_after, harbor_app, home, last_row, press, shift_tab }
import ./sketches { all_inks, coverage_without, ring_of, sketch, steps_of }

fn rename(edit app: App, ink: Ink, name: Str) {
  app.work.change((edit design) => design.shelf[ink].name = name)
}

// ## Examples of sentences

test "every screen names an ink that can't cover a done one, and shortens long names" {
  var app = App { ..app_with(["0123"], done: [0, 1, 3]), screen: each(Screen.all) }
  expect press(edit app, "").contains("Sand can't cover Sea, which is already printed.")

  for ink in [2, 3] {
    rename(edit app, ink, app.work.design.name_of(ink) + "a".repeat(90))
  }

  screen = press(edit app, "")
  expect screen.contains("3 Sandaa") and screen.contains("a… can't cover 4 Seaa")
  expect screen.contains("a…, which is already printed.")
}

test "every screen tells apart two long names, of which one can't cover the other" {
  var app = harbor_app(done: [0, 1, 3])
  rename(edit app, 2, "Caligo Safe Wash Relief Ochre")
  rename(edit app, 3, "Caligo Safe Wash Relief Blue")
  screen = press(edit app, "H3  " + each("", "\t", "\t\t"))
  line = screen.lines().first_where(line => line.contains("can't cover")) else panic("none")
  expect line.trim().starts_with("3 Caligo Safe ") and line.contains("… can't cover 4 Caligo Safe ")
  expect line.trim().ends_with("…, which is already printed.")
}

test "a question about a stage fits, with a long name and a failed save" {
  (key, start, end) = each(
    ("c", "Is stage 2, 2 Sun", "…, cut and printed? y records it."),
    ("C", "Take back stage 1, 1 Sky", "…? y takes it back."),
  )
  var app = app_with(["01"], done: [0])
  for ink in [0, 1] {
    rename(edit app, ink, app.work.design.name_of(ink) + "青".repeat(60))
  }

  app.save_problem = each("", "Not saved: picture.json: the disk is full")
  line = last_row(press(edit app, shift_tab + key))
  expect line.contains(start) and line.ends_with(end)
  expect line.starts_with("Not saved") != app.save_problem.is_empty()
}

test "a stage's instruction gives the numbers of inks whose names don't fit" {
  var app = harbor_app()
  rename(edit app, 1, "Caligo Safe Wash Diarylide Yellow")
  rename(edit app, 3, "Caligo Safe Wash Phthalo Blue")
  expect press(edit app, "\t\tl")
    .contains("Cut away what stays Sky, then print Caligo Safe Wash Diarylide Yellow.")
  expect press(edit app, "l")
    .contains("Cut away what stays 2 Caligo Safe Wash Dia…, then print 4 Caligo Safe Wash Pht….")

  steps = steps_of(app.work.plan.value)
  expect guides.document(app.work.design.value, steps)
    .text()
    .contains(
      "Cut away what stays Caligo Safe Wash Diarylide Yellow, then print Caligo Safe Wash Phthalo Blue."
    )
}

test "a ring of nine long names shows every step, and its advice" {
  var app = App { ..app_with(["012345678"]), screen: :stages }
  for ink in 0..9 {
    rename(edit app, ink, "Caligo Safe Wash Relief {app.work.design.name_of(ink)}")
  }

  ring = ring_of(all_inks)
  app.work.change((edit design) => design.coverage = coverage_without(ring))
  screen = press(edit app, "")
  for (top, below) in ring {
    next = "{below + 1} Calig…"
    expect screen.contains(
      "{top + 1} Calig… can't cover {next}, so it has to be printed before {next}."
    )
  }

  expect screen.words().list().join(" ").contains("let one cover the next. C take back")
}

// ## The order and the Paint screen's labels, which shorten names in their own ways

test "the order fits with its ticks, however long the names" {
  var app = app_with(["012345678"], done: [0, 1, 2, 3, 4, 5, 6, 7])
  rename(edit app, 0, "y".repeat(each(1..30)))
  line = press(edit app, "").lines()[20]
  expect line.count("✓") == 8 and (line.trim().ends_with("Black") or line.trim().ends_with("9"))
}

test "names that don't fit in the order give way to digits" {
  var app = app_with(["01"])
  expect press(edit app, "\te{"y".repeat(80)}\r").contains("Order  1  2")
}

test "a long name doesn't hide that its ink is fixed" {
  var app = app_with(["01"], done: [0, 1])
  rename(edit app, 0, "青".repeat(60))
  size = each((80, 24), (104, 40), (221, 55))
  expect frame_after(edit app, home, size).text().count("… (fixed)") == 2
}

// ## Every sentence, with names of any length

type Length = Int where 0 <= it <= 90
type RingSize = Int where 2 <= it <= 9

table Filler | text: Str {
  brand      | "Caligo Safe Wash "
  one_word   | "x"
  wide       | "青"
  tabbed     | "a\t"
}

// Nine inks that may go in any order, and whose names only differ at their ends.
fn design_with(lengths: [Length], filler: Filler) -> Design {
  plain = Design.new(sketch(["012345678"]))
  shelf = List.filled_by(9, ink => {
    start = filler.text.repeat(90).char_list().first_items(lengths[ink]).map(symbol => "{symbol}")
    Tin { ..plain.shelf[ink], name: "C{start.join("")}{Char('A' + u8(ink))}" }
  })

  Design {
    ..plain,
    shelf,
    coverage: coverage_without([]),
    measures: ridges.Measures { ridge_mm: 1 },
  }
}

// So that it makes no difference where a row wraps.
fn unspaced(text: Str) -> Text { text.words().list().join("") }

fn filled_in(pattern: Str, design: Design, inks: [Ink]) -> Text {
  pieces = pattern.split('#').list()
  List.filled_by(inks.size, at => pieces[at] + design.name_of(inks[at])).join("")
    + pieces[inks.size]
}

// Whether the text begins with the pattern, in which each # stands for the next of these inks, by
// its whole name or by its number and the start of its name.
fn reads_as(text: Str, pattern: Str, design: Design, inks: [Ink]) -> Bool {
  (words, some(rest)) = pattern.cut('#') else return text.starts_with(unspaced(pattern))
  named = text.strip_prefix(unspaced(words)) else return false
  name = unspaced(design.name_of(inks[0]))
  if named.strip_prefix(name) is some(after) { return reads_as(after, rest, design, inks[1..]) }
  numbered = named.strip_prefix("{inks[0] + 1}") else return false
  (start, some(after)) = numbered.cut_text("…") else return false
  name.starts_with(start) and reads_as(after, rest, design, inks[1..])
}

// The row has all of the sentence's words, and its whole names if they fit in `room`.
fn expect_row(row: Str, room: Int, pattern: Str, design: Design, inks: [Ink]) {
  expect reads_as(unspaced(row), pattern, design, inks)
  whole = filled_in(pattern, design, inks)
  if tui.display_width(whole) <= room { expect unspaced(row) == unspaced(whole) }
}

fn screen_of(design: Design, screen: Screen, keys: Str = "", problem: Str = "") -> Text {
  var app = App { ..App.new(design), screen, save_problem: problem }
  press(edit app, keys)
}

fn expect_clear_sentences(named: Design) {
  expect_row(screen_of(named, :inks).lines()[15], 76, "# is only printed once.", named, [0])
  expect_row(screen_of(named, :inks, "j").lines()[15], 76, "# can cover #.", named, [1, 0])

  var design = Design { ..named, done: [0] }
  instructions: List<(Picture, Str, List<Ink>)> = [
    (sketch(["012"]), "Cut away what stays bare paper, then print #.", [0]),
    (Grid.filled_by((_, _) => 0), "There's nothing to cut yet. Print the whole block in #.", [0]),
    (sketch(["012"]), "Cut away what stays #, then print #.", [0, 1]),
    (sketch(["12"]), "There's nothing to cut. Print the block as it is in #.", [1]),
  ]

  for (picture, pattern, inks) in instructions {
    design.picture = picture
    keys = if inks == [0] { "h" } else { "" }
    expect_row(screen_of(design, :stages, keys).lines()[19], 80, pattern, design, inks)
  }

  for (key, pattern, ink) in [
    ("c", "Is stage 2, #, cut and printed? y records it.", Ink(1)),
    ("C", "Take back stage 1, #? y takes it back.", 0),
  ] {
    expect_row(last_row(screen_of(design, :stages, key)), 80, pattern, design, [ink])
    shared = unspaced(last_row(screen_of(design, :stages, key, "Not saved")))
    expect reads_as(shared, "Not saved {pattern}", design, [ink])
  }

  design.coverage.set(1, 0, false)
  expect_row(screen_of(design, :inks, "j").lines()[15], 76, "# can't cover #.", design, [1, 0])
  for (screen, row, room) in [(Screen.paint, 20, 80), (:inks, 19, 80), (:stages, 2, 76)] {
    pattern = "# can't cover #, which is already printed."
    expect_row(screen_of(design, screen).lines()[row], room, pattern, design, [1, 0])
  }
}

test "every sentence says which inks it means, whatever their names" (
  lengths: [Length; 9],
  filler: Filler,
) {
  expect_clear_sentences(design_with(lengths, filler))
}

test "a sentence is only shortened once it doesn't fit" {
  set_time_limit(120s)
  length = each(0..=60)
  expect_clear_sentences(design_with([length, each(3, length), 0, 0, 0, 0, 0, 0, 0], :brand))
}

const advice = "So none of them can go first. Paint one of them out, or on the Inks screen, let one cover the next."

// Returns the screen.
fn expect_clear_ring(named: Design, size: RingSize) -> Text {
  ring = ring_of(all_inks[..size])
  design = Design { ..named, coverage: coverage_without(ring) }
  screen = screen_of(design, :stages)
  var pattern = "", inks = List<Ink>()
  for (top, below) in ring {
    pattern.add("{top + 1} # can't cover #, so it has to be printed before #.")
    inks.extend([top, below, below])
  }

  shown = screen.cut_text("touch.").1 else panic("no explanation")
  expect reads_as(unspaced(shown), "{pattern} {advice} C take back", design, inks)
  screen
}

test "a ring has every step and its advice, whatever the names" (
  lengths: [Length; 9],
  filler: Filler,
  size: RingSize,
) {
  _ = expect_clear_ring(design_with(lengths, filler), size)
}

// A tab's width depends on where the sentence starts, and this one lost the end of a step.
test "a ring has every step with tabs in its names" {
  _ = expect_clear_ring(design_with([0, 0, 0, 0, 0, 0, 3, 10, 0], :tabbed), 8)
}

test "a ring keeps its whole names for as long as its steps have rows to wrap onto" {
  (size, long_count) = (each(2..=9), each(0..=9))

  // A step takes two rows if it names a long ink, and there are 11 rows for them all.
  lengths = List.filled_by(9, ink => Length(if ink < long_count { 24 } else { 0 }))
  rows = size + if long_count == 0 { 0 } else { min(long_count + 1, size) }
  expect expect_clear_ring(design_with(lengths, :brand), size).contains("…") == (rows > 11)
}
