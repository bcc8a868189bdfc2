// What the member paints, and what a sheet of paper shows.
import ./grid { Column, Grid, Row }
import ./inks { Ink, ink_count }

// None is bare paper.
pub type Paint = Ink?
pub type Picture = Grid<Paint>

pub fn blank() -> Picture { Grid.filled_by((_, _) => none) }

// The inks that appear in the picture, in the shelf's order.
pub fn inks_used(picture: Picture) -> List<Ink> {
  claim every x: Column, y: Row {
    if picture.at(x, y) is some(ink) { result.has(ink) }
  }

  claim every ink in result {
    picture.rows.any(row => row.has(ink)) and result.count_of(ink) == 1
  }

  var used = List<Ink>()
  for ink in 0..ink_count {
    if picture.rows.any(row => row.has(ink)) { used.push(ink) }
  }

  used
}
