import ./sketches { sketch }

test "undo and redo step through the changes, and a new change ends the redo" {
  var work = Work.new(Design.new(sketch([])))
  for row in ["0", "01", "01"] { work.change((edit design) => design.picture = sketch([row])) }
  work.undo()
  expect work.design.picture == sketch(["0"])
  expect work.plan.value is :printable([_])

  work.redo()
  expect work.design.picture == sketch(["01"])

  for _ in 0..3 { work.undo() }
  expect work.design.picture == sketch([])

  work.change((edit design) => design.picture = sketch(["2"]))
  work.redo()
  expect work.design.picture == sketch(["2"])
}

type Action = paint(Digit) | undo | redo
type Digit = Int where 0 <= it <= 2

test "the history agrees with a plain list of pictures" (actions: List<Action>) {
  var work = Work.new(Design.new(sketch([])))
  var history: List<Text> = [""], at = 0
  for action in actions {
    match action {
      :paint(digit) => {
        work.change((edit design) => design.picture = sketch(["{digit}"]))
        if history[at] != "{digit}" {
          history = history[..at + 1] + ["{digit}"]
          at += 1
        }
      }
      :undo => {
        work.undo()
        at = max(at - 1, 0)
      }
      :redo => {
        work.redo()
        at = min(at + 1, history.size - 1)
      }
    }

    expect work.design.picture == sketch([history[at]])
  }
}
