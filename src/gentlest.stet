// Looks for the order that's kindest to the block. It's only a proposal: `order.schedule` decides.
//
// A fine line is a fragile ridge if it's printed after its background, but only a groove if it's
// printed before. So the order matters wherever the coverage leaves a choice.
import ./design { Design }
import ./grid { Grid, mirrored }
import ./inks { Ink }
import ./order
import ./ridges
import ./stages { Block }

// `thin_squares` adds up all the stages, so a ridge counts for each printing that it must survive.
data Route { inks: List<Ink>, thin_squares: Int }

// A stage's block depends on which inks are still waiting and not on their order, so each set of
// inks is only solved once.
type Solved = Map<List<Ink>, Route?>

const squares = grid.width * grid.height

// The route leaves out none of these inks, and its count is too small to overflow.
spec fn is_route_for(route: Route?, inks: [Ink]) -> Bool {
  if route is some(found) {
    0 <= found.thin_squares <= squares * inks.size and every ink in inks { found.inks.has(ink) }
  }
}

spec fn holds_routes(solved: Solved) -> Bool {
  every inks, route in solved { is_route_for(route, inks) }
}

fn thin_squares_while(waiting: [Ink], design: Design) -> Int {
  claim 0 <= result <= squares

  block: Block = Grid.filled_by((x, y) => {
    is_waiting = design.picture.at(mirrored(x), y) is some(ink) and waiting.has(ink)
    if is_waiting { :raised } else { :gone }
  })

  ridges.find_thin(block, design.measures.safe_span()).count(true)
}

fn best_route(waiting: [Ink], design: Design, edit solved: Solved) -> Route? {
  proved require holds_routes(solved)
  claim holds_routes(solved) and is_route_for(result, waiting)
  decreases waiting.size

  if waiting.is_empty() { return Route { inks: [], thin_squares: 0 } }
  if solved.get(waiting) is some(known) { return known }

  thin_now = thin_squares_while(waiting, design)
  var routes = List<Route>()
  for first in waiting {
    invariant holds_routes(solved) and every route in routes { is_route_for(route, waiting) }

    if not order.can_go_first(first, waiting, design.coverage) { continue }
    rest = best_route(waiting.filter(ink => ink != first), design, edit solved) else continue
    routes.push(Route { inks: [first] + rest.inks, thin_squares: thin_now + rest.thin_squares })
  }

  best: Route? = copy routes.min_by(route => route.thin_squares)
  solved[copy waiting] = best
  best
}

// The printable order that has the fewest thin squares, or none if no order is printable. In a tie,
// the ink that's earlier in `inks` goes first.
pub fn propose(inks: [Ink], design: Design) -> List<Ink>? {
  claim if result is some(proposed) {
    every ink in inks { proposed.has(ink) }
  }

  var solved: Solved = Map()
  best_route(inks, design, edit solved)?.inks
}
