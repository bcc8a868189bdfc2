// The design as it is now, the plan that follows from it, and its history for undo.
import ./design { Design, keeps_done_stages }
import ./inks { Ink }
import ./plan { Plan }

// Everything is frozen, because the screen copies this at every key.
pub type Work {
  pub readonly design: Frozen<Design>,
  pub readonly plan: Frozen<Plan>,
  earlier: List<Frozen<Design>> = [],
  undone: List<Frozen<Design>> = [],
}
  // The plan is never out of date.
  claim @plan.value == plan.make(@design.value)

  // Only recording and taking back change a done stage, and undo and redo never could.
  claim every method except [record, take_back] {
    keeps_done_stages((old self).design.value, @design.value)
  }
  claim every other in @earlier { keeps_done_stages(@design.value, other.value) }
  claim every other in @undone { keeps_done_stages(@design.value, other.value) }

pub fn Work.new(take design: Design) -> Work {
  Work { plan: Frozen.of(plan.make(design)), design: Frozen.of(design) }
}

fn Work.switch_to(edit self, take design: Frozen<Design>) {
  proved require keeps_done_stages(@design.value, design.value)

  @plan = Frozen.of(plan.make(design.value))
  @design = design
}

// A change that makes no difference leaves nothing to undo.
pub fn Work.change(edit self, apply: fn(edit Design)) {
  var changed = copy @design.value
  apply(edit changed)
  if changed == @design.value { return }
  @earlier.push(@design)
  @undone.clear()
  @switch_to(Frozen.of(changed))
}

pub spec fn Work.after_undo(self) -> Design {
  if @earlier.last() is some(previous) { previous.value } else { @design.value }
}

pub fn Work.undo(edit self) {
  claim @design.value == (old self).after_undo()

  previous = @earlier.pop() else return
  @undone.push(@design)
  @switch_to(previous)
}

pub fn Work.redo(edit self) {
  next = @undone.pop() else return
  @earlier.push(@design)
  @switch_to(next)
}

// The ink of the first stage that isn't done, if there's a plan and it has one.
pub fn Work.next_ink(self) -> Ink? {
  :printable(steps) = @plan.value else return none
  (try steps.get(@design.done.size)).stage.ink
}

// This and `take_back` empty the history, so that undo and redo never change what's done.
pub fn Work.record(edit self) {
  claim @design.value.picture == old @design.value.picture
    and @design.value.measures == old @design.value.measures
  claim @design.value.done
    == if (old self).next_ink() is some(ink) {
      old @design.value.done + [ink]
    } else {
      old @design.value.done
    }

  ink = @next_ink() else return
  var design = copy @design.value

  // allow(slow-guard): the done stages are checked once for each key.
  design.done.push(ink)
  self = Work.new(design)
}

pub fn Work.take_back(edit self) {
  claim @design.value.picture == old @design.value.picture
    and @design.value.measures == old @design.value.measures
  claim @design.value.done == (old @design.value.done)[..max(old @design.value.done.size - 1, 0)]

  var design = copy @design.value

  // allow(slow-guard): the done stages are checked once for each key.
  _ = design.done.pop() else return
  self = Work.new(design)
}
