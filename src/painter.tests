// A plain model of what a member has painted, from the keys that they've pressed.
import ./harbor
import ./inks { Ink }
import ./picture { Paint, Picture }

pub table Key | typed: Str {
  right       | "l"
  down        | "j"
  space       | " "
  pen         | "d"
  box         | "b"
  black       | "9"
  tab         | "\t"
  escape      | "\x1b"
  undo        | "u"
  guides      | "g"
  clear       | "x"
  record      | "c"
  take_back   | "C"
  yes         | "y"
}

// Few enough that the cursor never reaches an edge.
pub type Keys = List<Key> where it.size <= 14

pub type Painter {
  pictures: List<Picture> = [harbor.sketch()],
  paint: Paint = 0,
  has_pen: Bool = false,
  cursor: (Int, Int) = (18, 15),
  // Everywhere that the cursor has been since a stroke or a box began.
  trail: List<(Int, Int)> = [],
  // Paint is 0.
  screen: Int = 0,
  was_told_of_box: Bool = false,
  // The key whose question is open.
  pub readonly asked: Key? = none,
  pub readonly done: List<Ink>,
}

pub fn Painter.new(take done: List<Ink>) -> Painter { Painter { done } }

// With a new print's coverage, the inks go in the shelf's order.
fn Painter.next_ink(self) -> Ink? {
  picture.inks_used(@picture()).filter(ink => not @done.has(ink)).min()
}

fn Painter.put(self, edit painted: Picture, x: Int, y: Int) {
  is_free = @done.is_empty() or [painted.at(x, y), @paint].all(paint => {
    paint is some(ink) and (@done.last() == ink or not @done.has(ink))
  })

  if is_free { painted.set(x, y, @paint) }
}

pub fn Painter.is_on_paint(self) -> Bool { @screen == 0 }

pub fn Painter.has_unfinished_box(self) -> Bool { not @has_pen and not @trail.is_empty() }

// A stroke counts as soon as it shows, and a box only once it's finished.
pub fn Painter.picture(self) -> Picture {
  var painted = copy @pictures[@pictures.size - 1]
  if @has_pen {
    for (x, y) in @trail { @put(edit painted, x, y) }
  }

  painted
}

fn Painter.finish(edit self) {
  var painted = @picture()
  if @has_unfinished_box() {
    for y in @trail[0].1..=@cursor.1 {
      for x in @trail[0].0..=@cursor.0 { @put(edit painted, x, y) }
    }
  }

  if painted != @pictures[@pictures.size - 1] { @pictures.push(painted) }
  @trail.clear()
}

fn Painter.agree_to(edit self, asked: Key) {
  if asked is :clear { return @pictures.push(picture.blank()) }
  if asked is :record {
    @done.push(@next_ink() else panic("no stage is left"))
  } else {
    _ = @done.pop()
  }

  @pictures = [@picture()]
}

pub fn Painter.press(edit self, key: Key, has_old_guides: Bool) {
  if @asked.take() is some(asked) {
    if key is :yes { @agree_to(asked) }
    return
  }

  was_told = replace(edit @was_told_of_box, key is :guides and @has_unfinished_box())
  if key is :tab | :guides | :box and @has_pen { @finish() }
  match key {
    :tab => @screen = (@screen + 1) % 3
    :guides | :yes => {}
    :escape => if @is_on_paint() or was_told { @trail.clear() }
    :undo => if @is_on_paint() and not @trail.is_empty() {
      @trail.clear()
    } else if @pictures.size > 1 {
      _ = @pictures.pop()
    }
    :record => if @screen == 2 and @next_ink() is not none and not has_old_guides { @asked = key }
    :take_back => if @screen == 2 and not @done.is_empty() { @asked = key }
    _ if not @is_on_paint() => {}
    :right | :down => {
      @cursor = if key is :right { (@cursor.0 + 1, @cursor.1) } else { (@cursor.0, @cursor.1 + 1) }
      if not @trail.is_empty() { @trail.push(@cursor) }
    }
    :space => if @trail.is_empty() { @trail.push(@cursor) } else { @finish() }
    :pen | :box => {
      if @has_pen != (key is :pen) { @trail.clear() }
      @has_pen = key is :pen
    }
    :clear => if @done.is_empty() and @pictures.last() != picture.blank() { @asked = key }
    :black => @paint = 8
  }
}
