// How a design is kept in a file. Inks are numbered from 1 there, as they are on the screen.
import json { Json }
import ./color { Color }
import ./design { Design, Tin }
import ./grid { Grid, height, width }
import ./inks { Coverage, Ink, ink_count }
import ./picture { Paint, Picture }
import ./progress
import ./ridges { Measures, RidgeMm, SquareMm }

type InkNumber = Int where 1 <= it <= ink_count
type Hex = Text where Color.from_hex(it) is not none, "must be a color such as #1f3a5f"

// A row has an ink's number for each square, or a dot for bare paper.
type SavedRow = Text
  where it.size == width and it.bytes.all(b => b is '.' | '1'..='9'),
    "must be 36 dots or digits from 1 to 9"

data SavedInk { name: Text, color: Hex, covers: List<InkNumber> }

data SavedDesign {
  square_mm: SquareMm,
  ridge_mm: RidgeMm,
  inks: List<SavedInk>,
  rows: List<SavedRow>,
  done: List<InkNumber> = [],
} where inks.size == ink_count and rows.size == height, "must have 9 inks and 30 rows"

// With nothing done, the file is one that older versions can still read.
SavedDesign is Json {
  is_saved = true
  omits_defaults = true
}

pub data ImpossibleRecord {}

pub ImpossibleRecord is Shown {
  fn text(self) -> LogLine { "its done stages couldn't have been printed" }
}

pub fn encode(design: Design) -> Text {
  inks = List.filled_by(ink_count, top => {
    var covers = List<InkNumber>()
    for below in 0..ink_count {
      if design.coverage.can_cover(top, below) { covers.push(below + 1) }
    }

    SavedInk { name: design.shelf[top].name, color: design.shelf[top].color.hex(), covers }
  })

  // allow(slow-guard): it's 36 bytes a row, and no file is written that can't be read back.
  rows = design.picture.rows.map(row => SavedRow(row.map(symbol_of).join("")))
  Measures { square_mm, ridge_mm } = design.measures
  done = design.done.map(ink => InkNumber(ink + 1))
  json.pretty(json.encode(SavedDesign { square_mm, ridge_mm, inks, rows, done })) + "\n"
}

pub fn decode(contents: [u8]) -> Design {
  saved = json.decode_saved<SavedDesign>(contents)
  var coverage = Coverage.new()
  for top, ink in saved.inks {
    for number in ink.covers { coverage.set(top, number - 1, true) }
  }

  picture: Picture = Grid.filled_by((x, y) => paint_of(saved.rows[y].bytes[x]))
  done = saved.done.map(number => Ink(number - 1))
  if not progress.could_have_happened(done, picture, coverage) { fail ImpossibleRecord {} }

  Design {
    picture,
    shelf: saved.inks.map(ink => Tin {
      name: ink.name,
      color: Color.from_hex(ink.color) else panic("a Hex is a color"),
    }),
    coverage,
    measures: Measures { square_mm: saved.square_mm, ridge_mm: saved.ridge_mm },
    done,
  }
}

fn symbol_of(paint: Paint) -> Text {
  if paint is some(ink) { "{ink + 1}" } else { "." }
}

fn paint_of(symbol: u8) -> Paint {
  if symbol == '.' { none } else { Int(symbol - '1') }
}
