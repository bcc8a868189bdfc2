import codec

pub data Color { red: u8, green: u8, blue: u8 }

pub const paper_color = rgb(0xfbf7ec)

pub fn rgb(bits: u32) -> Color {
  Color { red: u8.wrap(bits >> 16), green: u8.wrap(bits >> 8), blue: u8.wrap(bits) }
}

// Reads a color such as #1f3a5f, with or without the #.
pub fn Color.from_hex(text: Str) -> Color? {
  [red, green, blue] = try codec.from_hex(text.trim_prefix("#")) else return none
  Color { red, green, blue }
}

pub fn Color.hex(self) -> Text { "#{codec.hex([@red, @green, @blue])}" }

// How light it looks, from 0 for black to 255 for white.
pub fn Color.lightness(self) -> Int {
  (299 * Int(@red) + 587 * Int(@green) + 114 * Int(@blue)) / 1000
}

// The largest of the differences in red, green and blue.
pub fn Color.distance_to(self, other: Color) -> Int {
  red = (Int(@red) - Int(other.red)).abs()
  green = (Int(@green) - Int(other.green)).abs()
  blue = (Int(@blue) - Int(other.blue)).abs()
  max(red, max(green, blue))
}

test "a color reads back from its hex" (color: Color) {
  expect Color.from_hex(color.hex()) == color
}

expect Color.from_hex("1F3A5f") == rgb(0x1f3a5f)
expect Color.from_hex(each("", "#", "#fff", "#12345g", "#11223344")) is none
