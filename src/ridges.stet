// Finds the parts of a block that are too thin to survive the knife and the press.
import ./grid { Column, Grid, Row, height, width }
import ./stages { Block }

// The largest block is 180 mm wide, so that its guide fits on a sheet of A4 or Letter.
pub type SquareMm = Int where 2 <= it <= 5
pub type RidgeMm = Int where 1 <= it <= 8

// How large a square of the picture is on the block, and the thinnest ridge that will survive.
pub data Measures { square_mm: SquareMm = 3, ridge_mm: RidgeMm = 4 }

pub fn Measures.block_size(self) -> Text { "{width * @square_mm} × {height * @square_mm} mm" }

// A width in squares.
pub type Span = Int where 1 <= it <= 4

// The fewest squares that make a safe ridge.
pub fn Measures.safe_span(self) -> Span {
  claim result * @square_mm >= @ridge_mm and (result - 1) * @square_mm < @ridge_mm

  @ridge_mm.ceil_div(@square_mm)
}

// Whether `span` by `span` squares, from this corner, are all on the block and raised.
spec fn is_solid_patch(block: Block, left: Int, top: Int, span: Int) -> Bool {
  0 <= left <= width - span and 0 <= top <= height - span and every y in top..top + span {
    every x in left..left + span { block.rows[y][x] is :raised }
  }
}

// A raised square is thin unless it's part of a solid patch.
pub spec fn is_thin(block: Block, x: Column, y: Row, span: Span) -> Bool {
  block.at(x, y) is :raised and every top in y - span + 1..y + 1 {
    every left in x - span + 1..x + 1 { not is_solid_patch(block, left, top, span) }
  }
}

fn has_solid_patch_at(block: Block, left: Size, top: Size, span: Span) -> Bool {
  claim result == is_solid_patch(block, left, top, span)

  if left > width - span or top > height - span { return false }
  for y in top..top + span {
    for x in left..left + span {
      if block.rows[y][x] is not :raised { return false }
    }
  }

  true
}

fn is_too_thin(block: Block, x: Column, y: Row, span: Span) -> Bool {
  claim result == is_thin(block, x, y, span)

  if block.at(x, y) is not :raised { return false }
  for top in max(y - span + 1, 0)..y + 1 {
    for left in max(x - span + 1, 0)..x + 1 {
      if has_solid_patch_at(block, left, top, span) { return false }
    }
  }

  true
}

pub fn find_thin(block: Block, span: Span) -> Grid<Bool> {
  claim every x: Column, y: Row { result.at(x, y) == is_thin(block, x, y, span) }

  Grid.filled_by((x, y) => is_too_thin(block, x, y, span))
}
