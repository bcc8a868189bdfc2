// Turns a design into the steps of a print. The screen and the guides both show these.
import ./design { Design, keeps_done_stages }
import ./gentlest
import ./grid { Column, Grid, Row }
import ./inks { Ink }
import ./order { Blockage }
import ./picture
import ./ridges
import ./stages { Stage }

// A stage, and the squares of its block that are too thin.
pub data Step { stage: Stage, thin: Grid<Bool> }

// src/order.stet explains the two ways in which colors can't be printed. A blockage is found first.
pub type Plan = printable(List<Step>) | blocked(Blockage) | deadlocked(List<Ink>)

// The picture's inks that aren't done, in the shelf's order.
fn inks_left(design: Design) -> List<Ink> {
  claim every ink: Ink {
    result.count_of(ink)
      == if design.picture.rows.any(row => row.has(ink)) and not design.done.has(ink) {
        1
      } else {
        0
      }
  }

  picture.inks_used(design.picture).filter(ink => not design.done.has(ink))
}

// Where the coverage leaves a choice, fewer thin ridges are better, and then lighter inks first.
fn wanted_order(design: Design) -> List<Ink> {
  claim is_permutation(result, inks_left(design))

  left = inks_left(design)
  light_to_dark = left.sorted_by(ink => -design.color_of(ink).lightness())
  proposed = gentlest.propose(light_to_dark, design) else return light_to_dark

  // Sorting by the proposal means that no mistake in it could drop an ink or repeat one.
  left.sorted_by(ink => proposed.find(ink) else panic("a proposal has every ink"))
}

pub fn make(design: Design) -> Plan {
  // There's always an answer. The search for the gentlest order goes one call deeper for each ink.
  claim never panics except ["deep recursion"]
  claim terminates

  // No step's ink is printed after one that it can't cover.
  claim if result is :printable(steps) {
    every later in 0..steps.size {
      every earlier in 0..later {
        design.coverage.can_cover(steps[later].stage.ink, steps[earlier].stage.ink)
      }
    }
  }

  claim if result is :printable(steps) {
    every later in 0..steps.size {
      every earlier in 0..later {
        stages.stays_gone(steps[earlier].stage.block, steps[later].stage.block)
      }
    }
  }

  claim if result is :printable(steps) {
    every i in 0..steps.size {
      stages.prints_its_mirror_image(steps.map(step => step.stage), i)
    }
  }

  // So a carver who cuts just what each step marks has that step's block.
  claim if result is :printable(steps) {
    every i in 0..steps.size { stages.shows_its_cuts(steps.map(step => step.stage), i) }
  }

  // Each ink that's done or in the picture gets one step, and no other ink gets any.
  claim if result is :printable(steps) {
    every ink: Ink {
      steps.map(step => step.stage.ink).count_of(ink)
        == if design.done.has(ink) or design.picture.rows.any(row => row.has(ink)) { 1 } else { 0 }
    }
  }

  // The done stages come first, as recorded, each with the block that it was printed from.
  claim if result is :printable(steps) {
    design.done.size <= steps.size and every i in 0..design.done.size {
      steps[i].stage.ink == design.done[i]
        and stages.holds_what_remains(steps[i].stage.block, design.picture, design.done[..i])
    }
  }

  // No step gets ink on what's to stay bare paper.
  claim if result is :printable(steps) {
    every step in steps {
      every x: Column, y: Row {
        if design.picture.at(x, y) is none { step.stage.paper.at(x, y) is none }
      }
    }
  }

  // The member ends up with the picture that they painted.
  claim if result is :printable(steps) {
    every x: Column, y: Row {
      design.picture.at(x, y)
        == if steps.last() is some(last) { last.stage.paper.at(x, y) } else { none }
    }
  }

  claim if result is :printable(steps) {
    every step in steps {
      every x: Column, y: Row {
        step.thin.at(x, y) == ridges.is_thin(step.stage.block, x, y, design.measures.safe_span())
      }
    }
  }

  // The inks that are blamed are in the picture, and are in each other's way.
  claim if result is :deadlocked(deadlock) {
    order.is_deadlock(deadlock, design.coverage)
      and every ink in deadlock { design.picture.rows.any(row => row.has(ink)) }
  }

  // A deadlock is only blamed if no done ink is in the way, and has none in it.
  claim if result is :deadlocked(deadlock) {
    every printed in design.done {
      not deadlock.has(printed) and order.is_covered(printed, inks_left(design), design.coverage)
    }
  }

  claim if result is :blocked(blockage) {
    order.is_first_blockage(blockage, design.done, inks_left(design), design.coverage)
  }

  if order.find_blockage(design.done, inks_left(design), design.coverage) is some(blockage) {
    return :blocked(blockage)
  }

  span = design.measures.safe_span()
  match order.schedule(wanted_order(design), design.coverage) {
    :deadlocked(deadlock) => :deadlocked(deadlock)
    :order(rest) => {
      prove every printed in design.done { order.is_covered(printed, rest, design.coverage) }
      inks = design.done + rest
      prove order.is_printable(inks, design.coverage)

      // An ink needn't cover itself, because none is printed twice.
      prove every later in 0..inks.size {
        every earlier in 0..later { inks[earlier] != inks[later] }
      } by {
        if inks[earlier] == inks[later] { count_of_repeated(inks, earlier, later) }
      }

      printed = stages.print_in_order(design.picture, inks)
      planned = printed.map(stage => Step { stage, thin: ridges.find_thin(stage.block, span) })
      prove planned.map(step => step.stage.ink) == inks
      :printable(planned)
    }
  }
}

// If any order that begins with the done stages could print the picture's inks, there's a plan.
pub proof fn what_can_be_printed_is_planned(design: Design, inks: [Ink]) {
  require order.is_printable(inks, design.coverage)
  require design.done.size <= inks.size and inks[..design.done.size] == design.done
  require every ink: Ink {
    if design.picture.rows.any(row => row.has(ink)) { inks.has(ink) }
  }

  claim if make(design) returns plan { plan is :printable(_) }

  if make(design) returns plan and plan is :deadlocked(deadlock) {
    order.no_order_escapes_a_deadlock(deadlock, inks, design.coverage)
  }
}

// A plan fits the block that was cut for an earlier one: each done stage has the same place, ink
// and raised squares in both. The rest of `make`'s claims say that it goes on from there to the
// picture.
pub proof fn a_later_plan_fits_the_block(was: Design, now: Design) {
  require keeps_done_stages(was, now)
  claim if make(was) returns earlier
      and earlier is :printable(cut)
      and make(now) returns later
      and later is :printable(steps) {
    every i in 0..was.done.size {
      steps[i].stage.ink == cut[i].stage.ink and every x: Column, y: Row {
        (steps[i].stage.block.at(grid.width - 1 - x, y) is :raised)
          == (cut[i].stage.block.at(grid.width - 1 - x, y) is :raised)
      }
    }
  }
}

// Whether this square of the picture is on a thin ridge at any stage.
pub fn Plan.is_ever_thin(self, x: Column, y: Row) -> Bool {
  claim result
    == (self is :printable(steps) and any step in steps { step.thin.at(grid.width - 1 - x, y) })

  self is :printable(steps) and steps.any(step => step.thin.at(grid.mirrored(x), y))
}

// What the member does at this step. `names` has a name for each ink on the shelf.
pub fn instruction(names: [Text], steps: [Step], at: Size) -> Text {
  ink = names[steps[at].stage.ink]
  has_cuts = steps[at].stage.block.count(:just_cut) > 0
  if at > 0 and has_cuts {
    "Cut away what stays {names[steps[at - 1].stage.ink]}, then print {ink}."
  } else if at > 0 {
    "There's nothing to cut. Print the block as it is in {ink}."
  } else if has_cuts {
    "Cut away what stays bare paper, then print {ink}."
  } else {
    "There's nothing to cut yet. Print the whole block in {ink}."
  }
}
