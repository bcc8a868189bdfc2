// Explains a deadlock by a ring of its inks. src/order.stet says what each of those is.
import graph { Graph }
import ./inks { Coverage, Ink }

// The fewest of the deadlocked inks that show the problem. None of them can cover the one after it,
// and the last can't cover the first.
pub fn shortest(deadlock: [Ink], coverage: Coverage) -> List<Ink> {
  must_precede = Graph.of(
    deadlock,
    (edges, top) => for at, below in deadlock {
      if top != below and not coverage.can_cover(top, below) { edges.add(at) }
    },
  )

  rings = List.filled_by(deadlock.size, start => {
    must_precede.shortest_path(start, last => must_precede.successors(last).has(u32(start)))
  })

  ring = rings.filter_map(found => found).min_by(found => found.size) else {
    panic("a deadlock always has a ring")
  }

  ring.map(at => deadlock[at])
}

// Explains one step of the ring. `names` has a name for each ink on the shelf.
pub fn explain(names: [Text], ring: [Ink], at: Size) -> Text {
  (top, below) = (names[ring[at]], names[ring[(at + 1) % ring.size]])
  "{top} can't cover {below}, so it has to be printed before {below}."
}
