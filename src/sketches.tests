// Helpers with which tests make pictures, coverage and designs, and look at plans.
import ./design { Design }
import ./grid { Column, Row }
import ./harbor
import ./inks { Coverage, Ink }
import ./picture { Paint, Picture }
import ./plan { Plan, Step }

// Paints these rows at the top left. A digit is the ink with that number, counting from 0.
pub fn sketch(rows: [Str]) -> Picture {
  var painted = picture.blank()
  for y, row in rows {
    for x, symbol in row.bytes {
      if symbol.is_digit() { painted.set(x, y, Int(symbol - '0')) }
    }
  }

  painted
}

pub data Patch { x: Column, y: Row, right: Column, bottom: Row, paint: Paint }

// Paints a rectangle for each patch.
pub fn patchwork(patches: [Patch]) -> Picture {
  var painted = picture.blank()
  for patch in patches {
    for y in min(patch.y, patch.bottom)..=max(patch.y, patch.bottom) {
      for x in min(patch.x, patch.right)..=max(patch.x, patch.right) {
        painted.set(x, y, patch.paint)
      }
    }
  }

  painted
}

// The design that a new print starts with.
pub fn harbor_design(done: [Ink] = []) -> Design { Design { ..Design.new(harbor.sketch()), done } }

// Every ink can cover every other, except for these (top, below) pairs.
pub fn coverage_without(refused: [(Ink, Ink)]) -> Coverage {
  var coverage = Coverage.new()
  for top in 0..inks.ink_count {
    for below in 0..inks.ink_count { coverage.set(top, below, not refused.has((top, below))) }
  }

  coverage
}

pub const all_inks: List<Ink> = [0, 1, 2, 3, 4, 5, 6, 7, 8]

// The (top, below) pairs to refuse, so that each ink can't cover the next, nor the last the first.
pub fn ring_of(ring: [Ink]) -> List<(Ink, Ink)> {
  List.filled_by(ring.size, at => (ring[at], ring[(at + 1) % ring.size]))
}

pub fn steps_of(plan: Plan) -> List<Step> {
  :printable(steps) = plan else panic("it can't be printed")
  steps
}
