// Finds an order in which to print the inks.
//
// A stage inks everything that's still raised, which is its own color and all the later ones. So
// each ink lands on top of every ink before it, wherever the two are in the picture.
//
// There are two reasons why there may be no order:
// - A *blockage* is an ink that's waiting, and that can't cover one that's already printed.
// - A *deadlock* is among the waiting inks alone. None of them can go first, since another of them
//   couldn't cover it. The member is only shown a *ring* from it, which is the fewest of its inks
//   that are still a deadlock (src/rings.stet).
import ./inks { Coverage, Ink }

pub type Schedule =
  // The inks, from the first printed to the last.
  | order(List<Ink>)
  // The inks that were still waiting when none could go next.
  | deadlocked(List<Ink>)

pub spec fn is_printable(order: [Ink], coverage: Coverage) -> Bool {
  every later in 0..order.size {
    every earlier in 0..later {
      order[later] == order[earlier] or coverage.can_cover(order[later], order[earlier])
    }
  }
}

pub spec fn is_deadlock(inks: [Ink], coverage: Coverage) -> Bool {
  inks.size > 0 and every ink in inks {
    any other in inks { other != ink and not coverage.can_cover(other, ink) }
  }
}

// Whether all the other inks that are waiting can cover this one.
pub fn can_go_first(ink: Ink, waiting: [Ink], coverage: Coverage) -> Bool {
  waiting.all(other => other == ink or coverage.can_cover(other, ink))
}

// `top` is waiting, and can't cover `printed`.
pub data Blockage { top: Ink, printed: Ink }

pub spec fn is_covered(printed: Ink, waiting: [Ink], coverage: Coverage) -> Bool {
  every top in waiting { coverage.can_cover(top, printed) }
}

pub spec fn is_first_blockage(
  found: Blockage,
  done: [Ink],
  waiting: [Ink],
  coverage: Coverage,
) -> Bool {
  waiting.has(found.top)
    and not coverage.can_cover(found.top, found.printed)
    and (every top in waiting { top >= found.top or coverage.can_cover(top, found.printed) })
    and any at in 0..done.size {
      done[at] == found.printed and every i in 0..at { is_covered(done[i], waiting, coverage) }
    }
}

// Finds the earliest printed ink that's in the way, and the lowest-numbered ink that it holds up.
pub fn find_blockage(done: [Ink], waiting: [Ink], coverage: Coverage) -> Blockage? {
  claim if result is some(found) { is_first_blockage(found, done, waiting, coverage) }
  claim if result is none {
    every printed in done { is_covered(printed, waiting, coverage) }
  }

  for printed in done {
    if waiting.filter(top => not coverage.can_cover(top, printed)).min() is some(top) {
      return Blockage { top, printed }
    }
  }

  none
}

// Keeps as close to the order of `wanted` as the coverage allows.
pub fn schedule(wanted: [Ink], coverage: Coverage) -> Schedule {
  claim if result is :order(order) { is_permutation(order, wanted) }
  claim if result is :order(order) { is_printable(order, coverage) }
  claim if result is :deadlocked(deadlock) {
    is_deadlock(deadlock, coverage) and every ink in deadlock { wanted.has(ink) }
  }

  claim terminates

  var order = List<Ink>(), waiting = copy wanted
  while not waiting.is_empty() {
    invariant is_permutation(order + waiting, wanted)
    invariant every below in order {
      every top in waiting { top == below or coverage.can_cover(top, below) }
    }

    decreases waiting.size

    next = waiting.find_where(ink => can_go_first(ink, waiting, coverage))
      else return :deadlocked(waiting)

    order.push(waiting.remove(next))
  }

  :order(order)
}

// A deadlock is never a false alarm: no order that has those inks in it can be printed.
pub proof fn no_order_escapes_a_deadlock(deadlock: [Ink], order: [Ink], coverage: Coverage) {
  require is_deadlock(deadlock, coverage), every ink in deadlock { order.has(ink) }
  claim not is_printable(order, coverage)

  prove order.has(deadlock[0])

  if order.find_where(ink => deadlock.has(ink)) is some(first) {
    prove any other in deadlock {
      other != order[first] and not coverage.can_cover(other, order[first])
    }
  }
}
