// A value for each square of the picture, the block or the paper, which are all the same size.

// Two of these fit side by side on an 80 by 24 terminal.
pub const width = 36
pub const height = 30

pub type Column = Int where 0 <= it < width
pub type Row = Int where 0 <= it < height

pub data Grid<T> { rows: List<List<T>> }
  where rows.size == height and rows.all(row => row.size == width)

pub inline fn Grid.filled_by<T>(value_at: fn(Column, Row) -> T) -> Grid<T> {
  Grid { rows: List.filled_by(height, y => List.filled_by(width, x => value_at(x, y))) }
}

pub fn Grid.at<T: Copy>(self, x: Column, y: Row) -> T { @rows[y][x] }

pub fn Grid.set<T>(edit self, x: Column, y: Row, take value: T) { @rows[y][x] = value }

pub fn Grid.count<T: Equal>(self, value: T) -> Int {
  @rows.sum(row => row.count(cell => cell == value))
}

// A block is turned over from left to right when it's pressed on the paper.
pub fn mirrored(x: Column) -> Column { width - 1 - x }
