import ./sketches { Patch, coverage_without, patchwork, sketch }

test "a design reads back as it was" (
  patches: List<Patch>,
  refused: List<(Ink, Ink)>,
  tins: List<(Ink, Tin)>,
  measures: Measures,
) {
  var design = Design.new(patchwork(patches))
  (design.coverage, design.measures) = (coverage_without(refused), measures)
  for (ink, tin) in tins { design.shelf[ink] = tin }
  expect decode(encode(design)) == design
}

test "a damaged file is refused" {
  good = encode(Design.new(sketch(["08"])))
  (from, to) = each(
    (`"19.`, `"19`),
    (`"19.`, `"10.`),
    (`"19.`, `"1é`),
    (`"rows": [`, "\"rows\": [\"{".".repeat(width)}\","),
    ("#b5dcec", "blue"),
    (`"covers": []`, `"covers": [10]`),
    (`"square_mm": 3`, `"square_mm": 0`),
    (`"ridge_mm"`, `"from_a_later_version": 1, "ridge_mm"`),
  )
  expect decode(good.replace(from, to)) fails json.Error { .. }
}

// A round trip would still pass if writing and reading were both mirrored, or both had "covers"
// backward, though every print that's already saved would then be read wrongly.
test "a file that was saved earlier means what it did" {
  blank_rows = ", \"{".".repeat(36)}\"".repeat(28)
  other_inks = `, {"name": "Other", "color": "#000000", "covers": []}`.repeat(7)
  design = decode(
    `{"square_mm": 2, "ridge_mm": 5, "inks": [`
      + `{"name": "Mist", "color": "#102030", "covers": []},`
      + `{"name": "Tar", "color": "#000000", "covers": [1]}`
      + other_inks
      + `], "rows": ["12..................................", ".9.................................."`
      + blank_rows
      + "]}"
  )

  expect design.picture == sketch(["01", ".8"])
  expect design.shelf[0] == Tin { name: "Mist", color: Color { red: 16, green: 32, blue: 48 } }
  expect design.coverage.can_cover(1, 0) and not design.coverage.can_cover(0, 1)
  expect design.measures == Measures { square_mm: 2, ridge_mm: 5 }
  expect design.done.is_empty()
}

// A new design with these rows, whose file gives this as its done stages.
fn decode_with_record(row: Str, record: Str) -> Design {
  decode(encode(Design.new(sketch([row]))).replace(`"rows"`, "\"done\": {record}, \"rows\""))
}

test "the done stages read back, even those whose ink is all painted over" {
  design = decode_with_record(each("014", "01", "04", "4"), "[1, 2]")
  expect design.done == [0, 1] and decode(encode(design)) == design
}

test "with nothing done, the file has no record" {
  expect not encode(Design.new(sketch(["014"]))).contains("done")
}

test "a record that couldn't have happened is refused" {
  (row, record) = each(
    // An ink is done twice.
    ("014", "[1, 1]"),
    ("014", "[1, 2, 1]"),
    // Sky can't cover Sun, nor Sun Red.
    ("014", "[2, 1]"),
    ("0147", "[1, 5, 8, 2]"),
    // The last done stage had nothing raised.
    ("", "[1]"),
    ("0", "[1, 2]"),
  )
  expect decode_with_record(row, record) fails ImpossibleRecord {}
}

test "a record that isn't a list of inks is refused" {
  expect decode_with_record("014", each("[0]", "[10]", "2", `["Sky"]`)) fails json.Error { .. }
}
