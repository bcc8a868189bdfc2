// Fits a sentence that names inks into one row of the screen.
import extra/tui

// Room for a number, a space and an ellipsis.
const min_name_columns = 3

// `say` makes the sentence from a name for each ink on the shelf. If it doesn't fit in `columns`,
// the longest names give way, and the other words stay.
pub fn fit(names: [Text], columns: Size, say: fn([Text]) -> Text) -> Text {
  whole = say(names)
  if fits(whole, columns) { return whole }

  // Each try is measured, since a tab in a name is as wide as its place in the row makes it.
  widths = List.filled_by(columns, extra => min_name_columns + extra)
  too_wide = widths.partition_point(width => fits(say(shorten(names, width)), columns))
  say(shorten(names, min_name_columns + max(too_wide - 1, 0)))
}

// This stops at the edge, where `display_width` would measure the whole of a very long name.
fn fits(text: Str, columns: Size) -> Bool { tui.truncate(text, columns) == text }

// Names may differ only at their ends, so one that's cut gets its ink's number.
fn shorten(names: [Text], columns: Size) -> List<Text> {
  List.filled_by(names.size, ink => {
    name = names[ink]
    if fits(name, columns) { name } else { tui.truncate("{ink + 1} {name}", columns) }
  })
}
