import ./sketches { sketch }

test "undo and redo step through the changes, and a new change ends the redo" {
  var work = Work.new(Design.new(sketch([])))
  for row in ["0", "01", "01"] { work.change((edit design) => design.picture = sketch([row])) }
  work.undo()
  expect work.design.picture == sketch(["0"])
  expect work.plan.value is :printable([_])

  work.redo()
  expect work.design.picture == sketch(["01"])

  for _ in 0..3 { work.undo() }
  expect work.design.picture == sketch([])

  work.change((edit design) => design.picture = sketch(["2"]))
  work.redo()
  expect work.design.picture == sketch(["2"])
}
