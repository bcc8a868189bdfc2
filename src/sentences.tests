import ./app { App, Screen }
import ./design { Design, Tin }
import ./grid { Grid }
import ./inks { Ink }
import ./picture { Picture }
import ./sessions { last_row, press }
import ./sketches { all_inks, coverage_without, ring_of, sketch }
import ./ridges

type Length = Int where 0 <= it <= 90
type RingSize = Int where 2 <= it <= 9

table Filler | text: Str {
  brand      | "Caligo Safe Wash "
  one_word   | "x"
  wide       | "青"
  tabbed     | "a\t"
}

// Nine inks that may go in any order, and whose names only differ at their ends.
fn design_with(lengths: [Length], filler: Filler) -> Design {
  plain = Design.new(sketch(["012345678"]))
  shelf = List.filled_by(9, ink => {
    start = filler.text.repeat(90).char_list().first_items(lengths[ink]).map(symbol => "{symbol}")
    Tin { ..plain.shelf[ink], name: "C{start.join("")}{Char('A' + u8(ink))}" }
  })

  Design {
    ..plain,
    shelf,
    coverage: coverage_without([]),
    measures: ridges.Measures { ridge_mm: 1 },
  }
}

// So that it makes no difference where a row wraps.
fn unspaced(text: Str) -> Text { text.words().list().join("") }

fn filled_in(pattern: Str, design: Design, inks: [Ink]) -> Text {
  pieces = pattern.split('#').list()
  List.filled_by(inks.size, at => pieces[at] + design.name_of(inks[at])).join("")
    + pieces[inks.size]
}

// Whether the text begins with the pattern, in which each # stands for the next of these inks, by
// its whole name or by its number and the start of its name.
fn reads_as(text: Str, pattern: Str, design: Design, inks: [Ink]) -> Bool {
  (words, some(rest)) = pattern.cut('#') else return text.starts_with(unspaced(pattern))
  named = text.strip_prefix(unspaced(words)) else return false
  name = unspaced(design.name_of(inks[0]))
  if named.strip_prefix(name) is some(after) { return reads_as(after, rest, design, inks[1..]) }
  numbered = named.strip_prefix("{inks[0] + 1}") else return false
  (start, some(after)) = numbered.cut_text("…") else return false
  name.starts_with(start) and reads_as(after, rest, design, inks[1..])
}

// The row has all of the sentence's words, and its whole names if they fit in `room`.
fn expect_row(row: Str, room: Int, pattern: Str, design: Design, inks: [Ink]) {
  expect reads_as(unspaced(row), pattern, design, inks)
  whole = filled_in(pattern, design, inks)
  if tui.display_width(whole) <= room { expect unspaced(row) == unspaced(whole) }
}

fn screen_of(design: Design, screen: Screen, keys: Str = "", problem: Str = "") -> Text {
  var app = App { ..App.new(design), screen, save_problem: problem }
  press(edit app, keys)
}

fn expect_clear_sentences(named: Design) {
  expect_row(screen_of(named, :inks).lines()[15], 76, "# is only printed once.", named, [0])
  expect_row(screen_of(named, :inks, "j").lines()[15], 76, "# can cover #.", named, [1, 0])

  var design = Design { ..named, done: [0] }
  instructions: List<(Picture, Str, List<Ink>)> = [
    (sketch(["012"]), "Cut away what stays bare paper, then print #.", [0]),
    (Grid.filled_by((_, _) => 0), "There's nothing to cut yet. Print the whole block in #.", [0]),
    (sketch(["012"]), "Cut away what stays #, then print #.", [0, 1]),
    (sketch(["12"]), "There's nothing to cut. Print the block as it is in #.", [1]),
  ]

  for (picture, pattern, inks) in instructions {
    design.picture = picture
    keys = if inks == [0] { "h" } else { "" }
    expect_row(screen_of(design, :stages, keys).lines()[19], 80, pattern, design, inks)
  }

  for (key, pattern, ink) in [
    ("c", "Is stage 2, #, cut and printed? y records it.", Ink(1)),
    ("C", "Take back stage 1, #? y takes it back.", 0),
  ] {
    expect_row(last_row(screen_of(design, :stages, key)), 80, pattern, design, [ink])
    shared = unspaced(last_row(screen_of(design, :stages, key, "Not saved")))
    expect reads_as(shared, "Not saved {pattern}", design, [ink])
  }

  design.coverage.set(1, 0, false)
  expect_row(screen_of(design, :inks, "j").lines()[15], 76, "# can't cover #.", design, [1, 0])
  for (screen, row, room) in [(Screen.paint, 20, 80), (:inks, 19, 80), (:stages, 2, 76)] {
    pattern = "# can't cover #, which is already printed."
    expect_row(screen_of(design, screen).lines()[row], room, pattern, design, [1, 0])
  }
}

test "every sentence says which inks it means, whatever their names" (
  lengths: [Length; 9],
  filler: Filler,
) {
  expect_clear_sentences(design_with(lengths, filler))
}

test "a sentence is only shortened once it doesn't fit" {
  set_time_limit(120s)
  length = each(0..=60)
  expect_clear_sentences(design_with([length, each(3, length), 0, 0, 0, 0, 0, 0, 0], :brand))
}

const advice = "So none of them can go first. Paint one of them out, or on the Inks screen, let one cover the next."

// Returns the screen.
fn expect_clear_ring(named: Design, size: RingSize) -> Text {
  ring = ring_of(all_inks[..size])
  design = Design { ..named, coverage: coverage_without(ring) }
  screen = screen_of(design, :stages)
  var pattern = "", inks = List<Ink>()
  for (top, below) in ring {
    pattern.add("{top + 1} # can't cover #, so it has to be printed before #.")
    inks.extend([top, below, below])
  }

  shown = screen.cut_text("touch.").1 else panic("no explanation")
  expect reads_as(unspaced(shown), "{pattern} {advice} C take back", design, inks)
  screen
}

test "a ring has every step and its advice, whatever the names" (
  lengths: [Length; 9],
  filler: Filler,
  size: RingSize,
) {
  _ = expect_clear_ring(design_with(lengths, filler), size)
}

// A tab's width depends on where the sentence starts, and this one lost the end of a step.
test "a ring has every step with tabs in its names" {
  _ = expect_clear_ring(design_with([0, 0, 0, 0, 0, 0, 3, 10, 0], :tabbed), 8)
}

test "a ring keeps its whole names for as long as its steps have rows to wrap onto" {
  (size, long_count) = (each(2..=9), each(0..=9))

  // A step takes two rows if it names a long ink, and there are 11 rows for them all.
  lengths = List.filled_by(9, ink => Length(if ink < long_count { 24 } else { 0 }))
  rows = size + if long_count == 0 { 0 } else { min(long_count + 1, size) }
  expect expect_clear_ring(design_with(lengths, :brand), size).contains("…") == (rows > 11)
}
