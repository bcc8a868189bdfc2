// Explains why a set of colors can't be printed.
import graph { Graph }
import ./inks { Coverage, Ink }

// The fewest of the deadlocked inks that show the problem. None of them can cover the one after it,
// and the last can't cover the first.
pub fn shortest_ring(stuck: [Ink], coverage: Coverage) -> List<Ink> {
  must_precede = Graph.of(
    stuck,
    (edges, top) => for at, below in stuck {
      if top != below and not coverage.can_cover(top, below) { edges.add(at) }
    },
  )

  rings = List.filled_by(stuck.size, start => {
    must_precede.shortest_path(start, last => must_precede.successors(last).has(u32(start)))
  })

  ring = rings.filter_map(found => found).min_by(found => found.size) else {
    panic("a deadlock always has a ring")
  }

  ring.map(at => stuck[at])
}

// Explains one link of the ring. `names` has a name for each ink on the shelf.
pub fn explain(names: [Text], ring: [Ink], at: Size) -> Text {
  (top, below) = (names[ring[at]], names[ring[(at + 1) % ring.size]])
  "{top} can't cover {below}, so it has to be printed before {below}."
}
