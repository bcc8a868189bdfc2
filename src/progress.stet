// What follows from the stages that are cut and printed. `done` is their inks, from first to last.
import ./inks { Coverage, Ink }
import ./picture { Paint, Picture }

// Whether this paint's squares were cut away for a stage that's done. The last done ink's squares
// weren't, since they're only cut for the stage after it.
pub fn is_fixed(done: [Ink], paint: Paint) -> Bool {
  if done.is_empty() { return false }
  ink = paint else return true
  done[..done.size - 1].has(ink)
}

pub fn was_printed_over(done: [Ink], top: Ink, below: Ink) -> Bool {
  done.find(top) is some(at) and done[..at].has(below)
}

// The changes that the done stages may forbid outright. Painting and setting an ink's coverings
// from its color aren't among them, since they do as much as `is_fixed` and `was_printed_over`
// allow.
pub type Change = clear | resize_block(by: Int) | flip_covering(top: Ink, below: Ink)

pub fn forbids(done: [Ink], change: Change) -> Bool {
  match change {
    :clear | :resize_block(_) => not done.is_empty()
    :flip_covering(top, below) => was_printed_over(done, top, below)
  }
}

// Each ink was printed once, over inks that it can cover, and from a block with something raised.
pub fn could_have_happened(done: [Ink], picture: Picture, coverage: Coverage) -> Bool {
  is_in_order = every later in 0..done.size {
    every earlier in 0..later {
      done[later] != done[earlier] and coverage.can_cover(done[later], done[earlier])
    }
  }

  is_in_order and picture.rows.any(row => row.any(paint => not is_fixed(done, paint)))
}
