// A plain model of what a member has painted, from the keys that they've pressed.
import ./harbor
import ./picture { Paint, Picture }

pub table Key | typed: Str {
  right       | "l"
  down        | "j"
  space       | " "
  pen         | "d"
  box         | "b"
  black       | "9"
  tab         | "\t"
  escape      | "\x1b"
  undo        | "u"
  guides      | "g"
  clear       | "x"
  yes         | "y"
}

// Few enough that the cursor never reaches an edge.
pub type Keys = List<Key> where it.size <= 14

pub type Painter {
  pictures: List<Picture> = [harbor.sketch()],
  paint: Paint = 0,
  has_pen: Bool = false,
  cursor: (Int, Int) = (18, 15),
  // Everywhere that the cursor has been since a stroke or a box began.
  trail: List<(Int, Int)> = [],
  // Paint is 0.
  screen: Int = 0,
  was_told_of_box: Bool = false,
  pub readonly is_asked: Bool = false,
}

pub fn Painter.new() -> Painter { Painter {} }

pub fn Painter.is_on_paint(self) -> Bool { @screen == 0 }

pub fn Painter.has_unfinished_box(self) -> Bool { not @has_pen and not @trail.is_empty() }

// A stroke counts as soon as it shows, and a box only once it's finished.
pub fn Painter.picture(self) -> Picture {
  var painted = copy @pictures[@pictures.size - 1]
  if @has_pen {
    for (x, y) in @trail { painted.set(x, y, @paint) }
  }

  painted
}

fn Painter.finish(edit self) {
  var painted = @picture()
  if @has_unfinished_box() {
    for y in @trail[0].1..=@cursor.1 {
      for x in @trail[0].0..=@cursor.0 { painted.set(x, y, @paint) }
    }
  }

  if painted != @pictures[@pictures.size - 1] { @pictures.push(painted) }
  @trail.clear()
}

pub fn Painter.press(edit self, key: Key) {
  if replace(edit @is_asked, false) {
    if key is :yes { @pictures.push(picture.blank()) }
    return
  }

  was_told = replace(edit @was_told_of_box, key is :guides and @has_unfinished_box())
  if key is :tab | :guides | :box and @has_pen { @finish() }
  match key {
    :tab => @screen = (@screen + 1) % 3
    :guides | :yes => {}
    :escape => if @is_on_paint() or was_told { @trail.clear() }
    :undo => if @is_on_paint() and not @trail.is_empty() {
      @trail.clear()
    } else if @pictures.size > 1 {
      _ = @pictures.pop()
    }
    _ if not @is_on_paint() => {}
    :right | :down => {
      @cursor = if key is :right { (@cursor.0 + 1, @cursor.1) } else { (@cursor.0, @cursor.1 + 1) }
      if not @trail.is_empty() { @trail.push(@cursor) }
    }
    :space => if @trail.is_empty() { @trail.push(@cursor) } else { @finish() }
    :pen | :box => {
      if @has_pen != (key is :pen) { @trail.clear() }
      @has_pen = key is :pen
    }
    :clear => @is_asked = @pictures.last() != picture.blank()
    :black => @paint = 8
  }
}
