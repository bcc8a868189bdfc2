import ./inks { Ink }
import ./sketches { Patch, coverage_without, patchwork, sketch }

test "a design reads back as it was" (
  patches: List<Patch>,
  refused: List<(Ink, Ink)>,
  tins: List<(Ink, Tin)>,
  measures: Measures,
) {
  var design = Design.new(patchwork(patches))
  (design.coverage, design.measures) = (coverage_without(refused), measures)
  for (ink, tin) in tins { design.shelf[ink] = tin }
  expect decode(encode(design)) == design
}

test "a damaged file is refused" {
  good = encode(Design.new(sketch(["08"])))
  (from, to) = each(
    (`"19.`, `"19`),
    (`"19.`, `"10.`),
    (`"19.`, `"1é`),
    (`"rows": [`, "\"rows\": [\"{".".repeat(width)}\","),
    ("#b5dcec", "blue"),
    (`"covers": []`, `"covers": [10]`),
    (`"square_mm": 3`, `"square_mm": 0`),
    (`"ridge_mm"`, `"from_a_later_version": 1, "ridge_mm"`),
  )
  expect decode(good.replace(from, to)) fails json.Error { .. }
}

// A round trip would still pass if writing and reading were both mirrored, or both had "covers"
// backward, though every print that's already saved would then be read wrongly.
test "a file that was saved earlier means what it did" {
  blank_rows = ", \"{".".repeat(36)}\"".repeat(28)
  other_inks = `, {"name": "Other", "color": "#000000", "covers": []}`.repeat(7)
  design = decode(
    `{"square_mm": 2, "ridge_mm": 5, "inks": [`
      + `{"name": "Mist", "color": "#102030", "covers": []},`
      + `{"name": "Tar", "color": "#000000", "covers": [1]}`
      + other_inks
      + `], "rows": ["12..................................", ".9.................................."`
      + blank_rows
      + "]}"
  )

  expect design.picture == sketch(["01", ".8"])
  expect design.shelf[0] == Tin { name: "Mist", color: Color { red: 16, green: 32, blue: 48 } }
  expect design.coverage.can_cover(1, 0) and not design.coverage.can_cover(0, 1)
  expect design.measures == Measures { square_mm: 2, ridge_mm: 5 }
}
