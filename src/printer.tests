// Stands in for the browser that prints the guides. It knows only the HTML, SVG and CSS that they
// use, and panics at anything else, since that might flip, move, scale or hide a drawing. So to use
// something new in a guide, first teach it here.
import html { Tag }
import ./color { Color }
import ./drawings { Drawing, Pen, white }

pub data Sheet { words: Text = "", drawings: List<Drawing> = [] }

data Rule { selector: Text, property: Text, value: Text }

table known_attributes(element: Str) -> Str {
  "svg"  => "width height viewbox shape-rendering"
  "path" => "class fill d"
  "rect" => "width height fill"
  "html" => "lang"
  "meta" => "charset"
  "title" or "style" or "section" or "header" or "div" or "h1" or "p" or "b" or "figure" or "figcaption" => ""
  else   => panic("the printer doesn't know <{element}>")
}

// Whether the rule only arranges the words and the drawings, and leaves each as it is.
fn Rule.is_layout(self) -> Bool {
  match (@selector[..], @property[..]) {
    (_, "margin" | "margin-bottom" | "font" | "font-size" | "overflow-wrap") => true
    ("body", "color") => @value == "#000"
    ("body", "background") => @value == "#fff"
    ("section", "width" | "break-inside") | ("section + section", "break-before") => true
    ("header", "display") => @value == "flex"
    ("header", "justify-content" | "gap") | ("svg", "outline") => true
    ("svg", "display") => @value == "block"
    else => false
  }
}

fn read_rules(css: Str) -> List<Rule> {
  var rules = List<Rule>()
  for block in css.replace("@media print \{", "").split('}') {
    if block.is_blank() { continue }
    (selector, some(body)) = block.cut('{') else panic("the printer can't read {block}")
    for declaration in body.split(';') {
      (property, some(value)) = declaration.cut(':') else panic("the printer can't read {block}")
      rule = Rule { selector: selector.trim(), property: property.trim(), value: value.trim() }
      is_class =
        rule.selector.strip_prefix(".") is some(name) and name.bytes.all(b => b.is_letter())
      if not is_class and not rule.is_layout() { panic("the printer doesn't know {rule}") }
      rules.push(rule)
    }
  }

  rules
}

fn read_color(text: Str) -> Color? {
  if text == "none" { return none }
  digits = text.strip_prefix("#") else panic("the printer doesn't know the color {text}")
  full = if digits.size == 3 {
    digits.char_list().map(c => "{c}{c}").join("")
  } else {
    Text(digits)
  }

  Color.from_hex(full) else panic("{text} isn't a color")
}

fn pen_for(tag: Tag, rules: [Rule]) -> Pen {
  var pen = Pen {}
  if tag.get("fill") is some(fill) { pen.fill = read_color(fill) }
  class = tag.get("class") else return pen
  for rule in rules.filter(rule => class.words().any(name => rule.selector == ".{name}")) {
    match rule.property[..] {
      "fill" => pen.fill = read_color(rule.value)
      "stroke" => pen.stroke = read_color(rule.value)
      "stroke-width" => pen.stroke_width = rule.value.to_float() else panic("{rule} has no width")
      else => panic("the printer doesn't know {rule}")
    }
  }

  pen
}

fn attribute(tag: Tag, name: Str) -> Str { tag.get(name) else panic("<{tag.name}> has no {name}") }

fn number_before(text: Str, unit: Str = "") -> Int {
  text.strip_suffix(unit)?.to_int() else panic("the printer doesn't know the length {text}")
}

fn new_drawing(svg: Tag) -> Drawing {
  ["0", "0", columns, rows] = attribute(svg, "viewbox").words().list() else {
    panic("the printer doesn't know a view box that's shifted")
  }

  Drawing.new(
    (number_before(attribute(svg, "width"), "mm"), number_before(attribute(svg, "height"), "mm")),
    (number_before(columns), number_before(rows)),
  )
}

fn outline_of(shape: Tag) -> Text {
  if shape.name == "path" { return Text(attribute(shape, "d")) }
  (width, height) = (attribute(shape, "width"), attribute(shape, "height"))
  "M0 0h{width}v{height}h-{width}z"
}

// A4, which is narrower than Letter.
const paper_width_mm = 210

// A browser shrinks or crops what's too wide for the paper.
fn expect_to_fit(drawing: Drawing, rules: [Rule]) {
  [margin, section] = [("@page", "margin"), ("section", "width")].map(((selector, property)) => {
    rule = rules.last_where(rule => rule.selector == selector and rule.property == property)
    number_before(rule?.value else "0mm", "mm")
  }) else panic("not two lengths")

  expect max(drawing.size_mm.0, section) <= paper_width_mm - 2 * margin
}

// Returns the sheets of paper that come out, supposing that each section is short enough for one.
pub fn print(page: Str) -> List<Sheet> {
  rules = page.split_text("<style>")
    .list()
    .split_off(1)
    .flat_map(rest => read_rules(rest.cut_text("</style>").0))
  breaks_pages = rules.last_where(rule => rule.property == "break-before")?.value == "page"
  var sheets = List<Sheet>()
  for token in html.tokenizer(page) {
    if token is :text(words) and not sheets.is_empty() { sheets[sheets.size - 1].words.add(words) }
    :start(tag) = token else continue
    known = known_attributes(tag.name)
    for (name, _) in tag.attributes {
      if not known.words().has(name) { panic("the printer doesn't know {name} on <{tag.name}>") }
    }

    match tag.name[..] {
      "section" => if breaks_pages or sheets.is_empty() { sheets.push(Sheet {}) }
      "svg" => sheets[sheets.size - 1].drawings.push(new_drawing(tag))
      "path" | "rect" => {
        edit drawn = sheets[sheets.size - 1].drawings
        drawn[drawn.size - 1].draw(outline_of(tag), pen_for(tag, rules))
      }
      else => {}
    }
  }

  for edit sheet in sheets {
    sheet.words = sheet.words.words().list().join(" ")
    for drawing in sheet.drawings { expect_to_fit(drawing, rules) }
  }

  sheets
}

test "a class wins over an attribute, and a later shape over an earlier one" {
  [sheet] = print("""
    <style>.red \{ fill: #f00 }</style>
    <section><p>Two\n<b>squares</b></p><svg width="9mm" height="3mm" viewBox="0 0 3 1">
    <rect width="2" height="1"/><path class="red" fill="#00f" d="M1 0h1v1h-1z"/></svg></section>
    """)
    else panic("not one sheet")
  expect sheet.words == "Two squares" and sheet.drawings[0].size_mm == (9, 3)
  expect [0.5, 1.5, 2.5].map(x => sheet.drawings[0].color_at((x, 0.5)))
    == [color.rgb(0), color.rgb(0xff0000), white]
}
