// The color in which the screens mark thin ridges. The member may choose any colors for the inks,
// so it has to keep out of their way.
import ./color { Color, rgb }
import ./design { Design }

pub const pink = rgb(0xff2fd0)

// There's one more of these than there are inks, and no ink can look like two of them.
const choices: List<Color> = [
  pink,
  rgb(0x00ffff),
  rgb(0x8000ff),
  rgb(0xff8000),
  rgb(0xffff00),
  rgb(0xff0000),
  rgb(0x0000ff),
  rgb(0x0080ff),
  rgb(0x008000),
  rgb(0x800000),
]

// Whether red, green and blue each differ by less than a quarter of their range.
fn look_alike(a: Color, b: Color) -> Bool {
  (Int(a.red) - Int(b.red)).abs() < 64
    and (Int(a.green) - Int(b.green)).abs() < 64
    and (Int(a.blue) - Int(b.blue)).abs() < 64
}

pub fn color_for(design: Design) -> Color {
  claim every tin in design.shelf { result != tin.color and not look_alike(result, tin.color) }
  claim never panics

  proof a_choice_is_left(design)
  choices.first_where(choice => not design.shelf.any(tin => look_alike(choice, tin.color)))
    else panic("there are more choices than inks")
}

// The first ink that looks like this color.
spec fn rival_of(choice: Color, design: Design) -> Int {
  design.shelf.find_where(tin => look_alike(choice, tin.color)) else -1
}

proof fn a_choice_is_left(design: Design) {
  claim any choice in choices { not design.shelf.any(tin => look_alike(choice, tin.color)) }

  if every choice in choices { rival_of(choice, design) >= 0 } {
    // No ink looks like two choices, so each would need a rival of its own.
    pigeonhole_in_range(choices, choice => rival_of(choice, design), 0, design.shelf.size)
  }
}
