import ./sketches { coverage_without, sketch }

fn inks_in(plan: Plan) -> List<Ink> {
  :printable(steps) = plan else panic("it can't be printed")
  steps.map(step => step.stage.ink)
}

test "a new design prints the inks that it uses from light to dark" {
  expect inks_in(make(Design.new(sketch(["876543210"])))) == [0, 1, 2, 3, 4, 5, 6, 7, 8]
  expect inks_in(make(Design.new(sketch(["7.2"])))) == [2, 7]
  expect inks_in(make(Design.new(sketch([])))).is_empty()
}

test "a light ink goes last if only it can cover" {
  var design = Design.new(sketch(["07"]))
  design.coverage.set(7, 0, false)
  expect make(design) == :impossible([0, 7])

  design.coverage.set(0, 7, true)
  expect inks_in(make(design)) == [7, 0]
}

test "a mast only becomes thin once the sky around it is cut away" {
  :printable([sky, mast]) = make(Design.new(sketch(["070", "070"]))) else panic("not two steps")
  expect sky.thin.count(true) == 0 and mast.thin.count(true) == 2
}

test "given a choice, it avoids thin ridges, and otherwise goes from light to dark" {
  var design = Design.new(sketch(["00700", "00700"]))
  design.coverage = coverage_without([])
  expect inks_in(make(design)) == [7, 0]

  design.picture = sketch(["0077", "0077"])
  expect inks_in(make(design)) == [0, 7]

  design.shelf[7].color = design.color_of(none)
  expect inks_in(make(design)) == [7, 0]
}
