// A member with a real block paints, carves and changes their mind, by the keys alone.
import ./app { App }
import ./color { Color }
import ./design_file
import ./grid { Grid }
import ./plan { Step }
import ./sessions { press }
import ./sketches { Patch, coverage_without, harbor_design }

// The block and a sheet of paper after a real printing. `raised` is as the paper sees it.
data Printing { ink: Ink, raised: Grid<Bool>, paper: Picture, square_mm: Int }

// Cuts just what the step says to cut from the last printing's block, and prints what's left.
fn print_after(last: Printing?, step: Step, square_mm: Int) -> Printing {
  raised = Grid.filled_by((x, y) => {
    (last?.raised.at(x, y) else true) and step.stage.block.at(35 - x, y) is not :just_cut
  })

  paper = Grid.filled_by((x, y) => {
    if raised.at(x, y) {
      step.stage.ink
    } else if last is some(it) {
      it.paper.at(x, y)
    } else {
      none
    }
  })

  Printing { ink: step.stage.ink, raised, paper, square_mm }
}

fn expect_plan_fits(app: App, printings: [Printing]) {
  design = app.work.design.value
  expect design.done == printings.map(printing => printing.ink)
  :printable(steps) = app.work.plan.value else return
  expect steps.size >= printings.size

  var last: Printing? = none
  for at, step in steps {
    printing = print_after(last, step, design.measures.square_mm)
    if at < printings.size { expect printing == printings[at] }
    expect printing.raised == Grid.filled_by((x, y) => step.stage.block.at(35 - x, y) is :raised)
    expect steps[..at].all(below => design.coverage.can_cover(printing.ink, below.stage.ink))
    last = printing
  }

  expect (last?.paper else picture.blank()) == design.picture
}

// Goes by the real block: a square can take an ink if it's raised, and the ink is on it now or is
// still to come.
fn expect_box_painted(edit app: App, patch: Patch, printings: [Printing]) {
  var expected = copy app.work.design.picture, skipped = 0
  for y in min(patch.y, patch.bottom)..=max(patch.y, patch.bottom) {
    for x in min(patch.x, patch.right)..=max(patch.x, patch.right) {
      is_free = if printings.last() is some(last) {
        last.raised.at(x, y)
          and patch.paint is some(ink)
          and (ink == last.ink or printings.all(printing => printing.ink != ink))
      } else {
        true
      }

      if is_free {
        expected.set(x, y, patch.paint)
      } else if expected.at(x, y) != patch.paint {
        skipped += 1
      }
    }
  }

  app.easel.paint = patch.paint
  for (x, y) in [(patch.x, patch.y), (patch.right, patch.bottom)] {
    app.easel.move_by(x - app.easel.cursor.x, y - app.easel.cursor.y)
    _ = press(edit app, "b ")
  }

  expect app.work.design.picture == expected
  expect app.answers == if skipped == 0 { [] } else { [:skipped(skipped)] }
}

type Action =
  | record
  | take_back
  | box(Patch)
  | fill(Ink)
  | clear
  | flip_cover(Ink, Ink)
  | recolor_and_cover(Ink, Color)
  | resize_block
  | change_ridge
  | undo
  | redo
  | reopen

type Actions = List<Action> where it.size <= 12
type FewStages = Int where 0 <= it <= 3

test "whatever the member does, the plan fits the block that they've really cut" (
  done_at_first: FewStages,
  any_order: Bool,
  actions: Actions,
) {
  set_time_limit(120s)
  var start = harbor_design()
  if any_order { start.coverage = coverage_without([]) }
  var app = App.new(start), printings = List<Printing>()
  for action in List.filled(done_at_first, Action.record) + actions {
    app.screen = match action {
      :box(_) | :fill(_) | :clear => :paint
      :flip_cover(_, _) | :recolor_and_cover(_, _) => :inks
      else => :stages
    }

    match action {
      :record => {
        if app.work.plan.value is :printable(steps) and steps.get(printings.size) is some(step) {
          printings.push(print_after(printings.last(), step, app.work.design.measures.square_mm))
        }

        _ = press(edit app, "cy")
      }
      :take_back => {
        _ = printings.pop()
        _ = press(edit app, "Cy")
      }
      :box(patch) => expect_box_painted(edit app, patch, printings)
      :fill(ink) => _ = press(edit app, "{ink + 1}f ")
      :clear => _ = press(edit app, "xy")
      :flip_cover(top, below) => {
        (app.top, app.below) = (top, below)
        _ = press(edit app, " ")
      }
      :recolor_and_cover(ink, color) => {
        app.top = ink
        _ = press(edit app, "e\t\x15{color.hex()}\rr")
      }
      :resize_block => _ = press(edit app, "+")
      :change_ridge => _ = press(edit app, "]]]")
      :undo => _ = press(edit app, "u")
      :redo => _ = press(edit app, "U")
      :reopen => app = App.new(design_file.decode(design_file.encode(app.work.design.value)))
    }

    expect_plan_fits(app, printings)
  }
}
