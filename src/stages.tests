import ./sketches { Patch, patchwork, sketch }

// The last four squares of the block's top row.
fn top_right(stage: Stage) -> List<Surface> { copy stage.block.rows[0][width - 4..] }

test "each stage cuts away the color before it, on the far side of the block" {
  stages = print_in_order(sketch([".102"]), [0, 1, 2])
  expect top_right(stages[0]) == [:raised, :raised, :raised, :just_cut]
  expect top_right(stages[1]) == [:raised, :just_cut, :raised, :gone]
  expect top_right(stages[2]) == [:raised, :gone, :just_cut, :gone]
  expect stages.map(stage => stage.paper) == [sketch([".000"]), sketch([".101"]), sketch([".102"])]
}

test "a blank picture has no stages" {
  expect print_in_order(picture.blank(), picture.inks_used(picture.blank())).is_empty()
}

test "the paper ends up as the picture, in any order" (patches: List<Patch>, first: List<Ink>) {
  painted = patchwork(patches)
  order = picture.inks_used(painted).sorted_by(ink => first.find(ink) else first.size)
  expect (print_in_order(painted, order).last()?.paper else picture.blank()) == painted
}
