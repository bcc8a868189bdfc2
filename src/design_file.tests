import ./inks { Ink }
import ./sketches { Patch, coverage_without, patchwork, sketch }

test "a design reads back as it was" (
  patches: List<Patch>,
  refused: List<(Ink, Ink)>,
  tins: List<(Ink, Tin)>,
  measures: Measures,
) {
  var design = Design.new(patchwork(patches))
  (design.coverage, design.measures) = (coverage_without(refused), measures)
  for (ink, tin) in tins { design.shelf[ink] = tin }
  expect decode(encode(design)) == design
}

test "a damaged file is refused" {
  good = encode(Design.new(sketch(["08"])))
  (from, to) = each(
    (`"19.`, `"19`),
    (`"19.`, `"10.`),
    (`"19.`, `"1é`),
    (`"rows": [`, "\"rows\": [\"{".".repeat(width)}\","),
    ("#b5dcec", "blue"),
    (`"covers": []`, `"covers": [10]`),
    (`"square_mm": 3`, `"square_mm": 0`),
    (`"ridge_mm"`, `"from_a_later_version": 1, "ridge_mm"`),
  )
  expect decode(good.replace(from, to)) fails json.Error { .. }
}
