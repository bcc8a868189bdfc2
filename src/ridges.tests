import ./sketches { sketch }

// Marks a block whose top left corner is drawn in these rows, with 0 for a raised square. In the
// result, a thin one has become !.
fn marked(rows: [Str], span: Span) -> List<Text> {
  drawn = sketch(rows)
  block: Block = Grid.filled_by((x, y) => if drawn.at(x, y) is none { :gone } else { :raised })
  thin = find_thin(block, span)
  List.filled_by(rows.size, y => {
    List.filled_by(rows[y].size, x => if thin.at(x, y) { "!" } else { rows[y][x..x + 1] }).join("")
  })
}

test "a mast is thin, and the hull below it isn't" {
  expect marked([".0..", ".0..", "0000", "0000"], 2) == [".!..", ".!..", "0000", "0000"]
}

test "a bridge, a diagonal and a speck are thin" {
  expect marked(["00.00", "00000"], 2) == ["00.00", "00!00"]
  expect marked(["00...0", ".00...", "..00.."], 2) == ["!!...!", ".!!...", "..!!.."]
}

test "the block's edge doesn't hold a ridge up" {
  expect marked(["000", "0..", "0.."], 2) == ["!!!", "!..", "!.."]
}

test "a ridge of exactly the safe width survives" {
  expect marked(["0.0"], 1) == ["0.0"]
  expect marked(["000.00", "000.00", "000.00"], 3) == ["000.!!", "000.!!", "000.!!"]
}

test "an uncut block has no thin ridges" (span: Span) {
  expect find_thin(Grid.filled_by((_, _) => :raised), span).count(true) == 0
}

test "part of a square counts as a whole one" {
  expect Measures { square_mm: 3, ridge_mm: 3 }.safe_span() == 1
  expect Measures { square_mm: 3, ridge_mm: 4 }.safe_span() == 2
}
