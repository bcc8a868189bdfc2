import ./inks { Coverage }
import ./picture
import ./sketches { Patch, coverage_without, patchwork, sketch }

test "a dark line on a light ground is printed first, as a groove, if the ground can cover it" {
  var design = Design.new(sketch(["00700", "00700"]))
  expect propose([0, 7], design) == [0, 7]

  design.coverage.set(0, 7, true)
  expect propose([0, 7], design) == [7, 0]
}

fn all_orders(inks: [Ink]) -> List<List<Ink>> {
  if inks.is_empty() { return [[]] }
  inks.flat_map(first => all_orders(inks.filter(ink => ink != first)).map(rest => [first] + rest))
}

fn can_print(inks: [Ink], coverage: Coverage) -> Bool {
  for at, top in inks {
    if inks[..at].any(below => not coverage.can_cover(top, below)) { return false }
  }

  true
}

fn total_thin(inks: [Ink], design: Design) -> Int {
  stages.print_in_order(design.picture, inks).sum(stage => {
    ridges.find_thin(stage.block, design.measures.safe_span()).count(true)
  })
}

// Four inks have few enough orders to carve every one.
type FewInks = Int where 0 <= it < 4

test "it matches carving the block in every order" (
  patches: List<(Patch, FewInks)>,
  refused: List<(FewInks, FewInks)>,
  measures: ridges.Measures,
) {
  var design = Design.new(patchwork(patches.map(((patch, ink)) => Patch { ..patch, paint: ink })))
  design.coverage =
    coverage_without(refused.first_items(4).map(((top, below)) => (Ink(top), Ink(below))))
  design.measures = measures
  used = picture.inks_used(design.picture)
  printable = all_orders(used).filter(inks => can_print(inks, design.coverage))
  expect propose(used, design) == printable.min_by(inks => total_thin(inks, design))
}
