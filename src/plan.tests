import ./sketches { Patch, coverage_without, patchwork, sketch, steps_of }

fn inks_in(plan: Plan) -> List<Ink> { steps_of(plan).map(step => step.stage.ink) }

test "a new design prints the inks that it uses from light to dark" {
  expect inks_in(make(Design.new(sketch(["876543210"])))) == [0, 1, 2, 3, 4, 5, 6, 7, 8]
  expect inks_in(make(Design.new(sketch(["7.2"])))) == [2, 7]
  expect inks_in(make(Design.new(sketch([])))).is_empty()
}

test "a light ink goes last if only it can cover" {
  var design = Design.new(sketch(["07"]))
  design.coverage.set(7, 0, false)
  expect make(design) == :deadlocked([0, 7])

  design.coverage.set(0, 7, true)
  expect inks_in(make(design)) == [7, 0]
}

test "a mast only becomes thin once the sky around it is cut away" {
  [sky, mast] = steps_of(make(Design.new(sketch(["070", "070"])))) else panic("not two steps")
  expect sky.thin.count(true) == 0 and mast.thin.count(true) == 2
}

test "given a choice, it avoids thin ridges, and otherwise goes from light to dark" {
  var design = Design.new(sketch(["00700", "00700"]))
  design.coverage = coverage_without([])
  expect inks_in(make(design)) == [7, 0]

  design.picture = sketch(["0077", "0077"])
  expect inks_in(make(design)) == [0, 7]

  design.shelf[7].color = design.color_of(none)
  expect inks_in(make(design)) == [7, 0]
}

test "done stages come first, as recorded, even where another order would be gentler" {
  var design = Design { ..Design.new(sketch(["0074", "0074"])), coverage: coverage_without([]) }
  expect inks_in(make(design)) == [4, 7, 0]

  design.done = [0]
  expect inks_in(make(design)) == [0, 4, 7]

  design.done = [7, 0]
  expect inks_in(make(design)) == [7, 0, 4]
}

test "a done ink that's all painted over keeps its stage, and is still in the way" {
  var design = Design { ..Design.new(sketch(["47"])), done: [1] }
  steps = steps_of(make(design))
  expect steps.map(step => step.stage.ink) == [1, 4, 7]
  expect instruction(design.names(), steps, 1)
    == "There's nothing to cut. Print the block as it is in Red."

  design.coverage.set(4, 1, false)
  expect make(design) == :blocked(Blockage { top: 4, printed: 1 })
}

test "the earliest done ink is blamed, with the lowest ink that can't cover it, before any ring" {
  design = Design {
    ..Design.new(sketch(["876543210"])),
    coverage: coverage_without([(0, 1), (1, 0), (2, 3), (7, 5), (6, 5), (5, 3)]),
    done: [8, 5, 3],
  }

  expect make(design) == :blocked(Blockage { top: 6, printed: 5 })
}

test "a ring of the remaining inks leaves out those that are done" {
  coverage = coverage_without([(1, 4), (4, 1), (0, 1)])
  expect make(Design { ..Design.new(sketch(["014"])), coverage, done: [0] }) == :deadlocked([1, 4])
}

// So recording a stage never changes the guides.
test "the plan stays the same as its stages are done" (
  patches: List<Patch>,
  refused: List<(Ink, Ink)>,
  measures: ridges.Measures,
) {
  var design = Design {
    ..Design.new(patchwork(patches.first_items(6))),
    coverage: coverage_without(refused.first_items(6)),
    measures,
  }

  :printable(steps) = make(design) else return
  for step in steps {
    design.done.push(step.stage.ink)
    expect make(design) == :printable(steps)
  }
}
