// The inks on the member's shelf, and which of them can cover which.

// There's a digit key for each ink, and 0 is for bare paper.
pub const ink_count = 9

// An ink's place on the shelf.
pub type Ink = Int where 0 <= it < ink_count

// Which inks can be printed over which. At first, none can.
pub type Coverage { allowed: [[Bool; ink_count]; ink_count] = [[false; ink_count]; ink_count] }

pub fn Coverage.new() -> Coverage { Coverage {} }

pub fn Coverage.can_cover(self, top: Ink, below: Ink) -> Bool { @allowed[top][below] }

pub fn Coverage.set(edit self, top: Ink, below: Ink, is_allowed: Bool) {
  claim every a: Ink, b: Ink {
    @can_cover(a, b)
      == if a == top and b == below { is_allowed } else { (old self).can_cover(a, b) }
  }

  @allowed[top][below] = is_allowed
}
