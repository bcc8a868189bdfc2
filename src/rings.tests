import ./design { Design }
import ./order
import ./picture
import ./sketches { all_inks, coverage_without, ring_of }

test "the explanation leaves out inks that are only held up by the ring" {
  coverage = coverage_without([(1, 4), (4, 7), (7, 1), (7, 0)])
  ring = shortest([0, 1, 4, 7], coverage)
  names = Design.new(picture.blank()).names()
  expect List.filled_by(ring.size, at => explain(names, ring, at)) == [
    "Sun can't cover Red, so it has to be printed before Red.",
    "Red can't cover Navy, so it has to be printed before Navy.",
    "Navy can't cover Sun, so it has to be printed before Sun.",
  ]
}

test "a pair is named before a longer ring" {
  expect shortest([0, 1, 2, 3], coverage_without([(0, 1), (1, 2), (2, 0), (2, 3), (3, 2)]))
    == [2, 3]
}

test "every deadlock is explained by a true ring, in which each ink is needed" (
  refused: List<(Ink, Ink)>,
) {
  coverage = coverage_without(refused)
  :deadlocked(deadlock) = order.schedule(all_inks, coverage) else return
  ring = shortest(deadlock, coverage)
  expect ring.size >= 2 and Set.of(ring).size == ring.size
  for at, ink in ring {
    expect refused.has((ink, ring[(at + 1) % ring.size]))
    expect order.schedule(ring.filter(other => other != ink), coverage) is :order(_)
  }
}

// The size of the smallest set of inks in which none can go first, found by trying every set.
fn fewest_in_deadlock(refused: [(Ink, Ink)]) -> Int? {
  var fewest: Int? = none
  for bits in 1..512 {
    chosen = all_inks.filter(ink => ((bits >> ink) & 1) == 1)
    if chosen.all(ink => chosen.any(other => other != ink and refused.has((other, ink)))) {
      fewest = min(fewest else 9, chosen.size)
    }
  }

  fewest
}

// Few random pairs make a long ring, so `planted` is made into one.
test "no smaller set of inks would have explained it" (
  planted: List<Ink>,
  others: List<(Ink, Ink)>,
) {
  refused = ring_of(Set.of(planted).keys()) + others
  coverage = coverage_without(refused)
  expect fewest_in_deadlock(refused) == match order.schedule(all_inks, coverage) {
    :order(_) => none
    :deadlocked(deadlock) => some(Int(shortest(deadlock, coverage).size))
  }
}
