import ./order
import ./picture
import ./sketches { coverage_without }

test "the explanation leaves out inks that are only held up by the ring" {
  coverage = coverage_without([(1, 4), (4, 7), (7, 1), (7, 0)])
  ring = shortest_ring([0, 1, 4, 7], coverage)
  expect explain(ring, Design.new(picture.blank())) == [
    "Sun can't cover Red, so it has to be printed before Red.",
    "Red can't cover Navy, so it has to be printed before Navy.",
    "Navy can't cover Sun, so it has to be printed before Sun.",
  ]
}

test "a pair is named before a longer ring" {
  expect shortest_ring([0, 1, 2, 3], coverage_without([(0, 1), (1, 2), (2, 0), (2, 3), (3, 2)]))
    == [2, 3]
}

test "every deadlock is explained by a true ring, in which each ink is needed" (
  refused: List<(Ink, Ink)>,
) {
  coverage = coverage_without(refused)
  :deadlock(stuck) = order.schedule([0, 1, 2, 3, 4, 5, 6, 7, 8], coverage) else return
  ring = shortest_ring(stuck, coverage)
  expect ring.size >= 2 and Set.of(ring).size == ring.size
  for at, ink in ring {
    expect refused.has((ink, ring[(at + 1) % ring.size]))
    expect order.schedule(ring.filter(other => other != ink), coverage) is :order(_)
  }
}
