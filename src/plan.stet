// Turns a design into the steps of a print. The screen and the guides both show these.
import ./design { Design }
import ./gentlest
import ./grid { Column, Grid, Row }
import ./inks { Ink }
import ./order
import ./picture
import ./ridges
import ./stages { Stage }

// A stage, and the squares of its block that are too thin.
pub data Step { stage: Stage, thin: Grid<Bool> }

pub type Plan =
  | printable(List<Step>)
  // None of these inks can go first.
  | impossible(List<Ink>)

// Where the coverage leaves a choice, fewer thin ridges are better, and then lighter inks first.
fn wanted_order(design: Design) -> List<Ink> {
  claim is_permutation(result, picture.inks_used(design.picture))

  used = picture.inks_used(design.picture)
  light_to_dark = used.sorted_by(ink => -design.color_of(ink).lightness())
  proposed = gentlest.propose(light_to_dark, design) else return light_to_dark

  // Sorting by the proposal means that no mistake in it could drop an ink or repeat one.
  used.sorted_by(ink => proposed.find(ink) else panic("a proposal has every ink"))
}

pub fn make(design: Design) -> Plan {
  // No step's ink is printed after one that it can't cover.
  claim if result is :printable(steps) {
    every later in 0..steps.size {
      every earlier in 0..later {
        design.coverage.can_cover(steps[later].stage.ink, steps[earlier].stage.ink)
      }
    }
  }

  claim if result is :printable(steps) {
    every later in 0..steps.size {
      every earlier in 0..later {
        stages.stays_gone(steps[earlier].stage.block, steps[later].stage.block)
      }
    }
  }

  claim if result is :printable(steps) {
    every i in 0..steps.size {
      stages.prints_its_mirror_image(steps.map(step => step.stage), i)
    }
  }

  // The member ends up with the picture that they painted.
  claim if result is :printable(steps) {
    every x: Column, y: Row {
      design.picture.at(x, y)
        == if steps.last() is some(last) { last.stage.paper.at(x, y) } else { none }
    }
  }

  claim if result is :printable(steps) {
    every step in steps {
      every x: Column, y: Row {
        step.thin.at(x, y) == ridges.is_thin(step.stage.block, x, y, design.measures.safe_span())
      }
    }
  }

  // With `order.no_order_escapes_a_deadlock`, this shows that no printable picture is refused.
  claim if result is :impossible(stuck) {
    order.is_deadlock(stuck, design.coverage)
      and every ink in stuck { design.picture.rows.any(row => row.has(ink)) }
  }

  span = design.measures.safe_span()
  match order.schedule(wanted_order(design), design.coverage) {
    :deadlock(stuck) => :impossible(stuck)
    :order(inks) => {
      // An ink needn't cover itself, because none is printed twice.
      prove every later in 0..inks.size {
        every earlier in 0..later { inks[earlier] != inks[later] }
      } by {
        if inks[earlier] == inks[later] { count_of_repeated(inks, earlier, later) }
      }

      printed = stages.print_in_order(design.picture, inks)
      :printable(printed.map(stage => Step { stage, thin: ridges.find_thin(stage.block, span) }))
    }
  }
}

// Whether this square of the picture is on a thin ridge at any stage.
pub fn Plan.is_ever_thin(self, x: Column, y: Row) -> Bool {
  self is :printable(steps) and steps.any(step => step.thin.at(grid.mirrored(x), y))
}

// What the member does at this step.
pub fn instruction(design: Design, steps: [Step], at: Size) -> Text {
  ink = design.name_of(steps[at].stage.ink)
  if at > 0 {
    "Cut away what stays {design.name_of(steps[at - 1].stage.ink)}, then print {ink}."
  } else if steps[at].stage.block.count(:just_cut) > 0 {
    "Cut away what stays bare paper, then print {ink}."
  } else {
    "There's nothing to cut yet. Print the whole block in {ink}."
  }
}
