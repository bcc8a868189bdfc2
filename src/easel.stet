// The cursor, the chosen tool and paint, and the shape that's partway drawn.
import ./grid { height, width }
import ./picture { Paint }
import ./shapes { Point, Shape }

pub table Tool | key: Char | to_begin: Str                             | to_go_on: Str {
  pen          | 'd'       | "Space puts the pen down."                | "Move to draw. Space lifts the pen."
  line         | 'n'       | "Space starts a line."                    | "Move to its other end, and press Space."
  box          | 'b'       | "Space starts a box."                     | "Move to the opposite corner, and press Space."
  oval         | 'o'       | "Space starts an oval."                   | "Move to the opposite corner, and press Space."
  polygon      | 'p'       | "Space starts a polygon."                 | "Space adds a corner. A second Space finishes."
  fill         | 'f'       | "Space fills the patch under the cursor." | ""
}

pub type Easel {
  pub paint: Paint = 0,
  pub readonly cursor: Point = Point { x: width / 2, y: height / 2 },
  pub readonly tool: Tool = :box,
  // The points that are fixed so far. The cursor is the next one.
  points: List<Point> = [],
}

pub fn Easel.new() -> Easel { Easel {} }

pub fn Easel.is_drawing(self) -> Bool { not @points.is_empty() }

// A stroke that's under way looks painted, but isn't in the design yet.
pub fn Easel.is_pen_down(self) -> Bool { @tool is :pen and @is_drawing() }

pub fn Easel.cancel(edit self) { @points.clear() }

pub fn Easel.pick(edit self, tool: Tool) {
  // A change of tool may drop a preview, but never a stroke.
  proved require tool == @tool or not @is_pen_down()

  if tool != @tool { @cancel() }
  @tool = tool
}

pub fn Easel.move_by(edit self, dx: Int, dy: Int) {
  if @is_pen_down() { @points.push(@cursor) }
  @cursor = @cursor.moved(dx, dy)
}

// The shape as it would be if it were finished now.
pub fn Easel.draft(self) -> Shape? {
  first = try @points.first()
  match @tool {
    :pen | :line => :stroke(@points + [@cursor])
    :box => :box(first, @cursor)
    :oval => :oval(first, @cursor)
    :polygon => :polygon(@points + [@cursor])
    :fill => none
  }
}

// Fixes a point at the cursor, and returns the shape if that finishes it.
pub fn Easel.mark(edit self) -> Shape? {
  if @tool is :fill { return :flood(@cursor) }
  if not @is_drawing() or (@tool is :polygon and @points.last() != @cursor) {
    @points.push(@cursor)
    return none
  }

  finished = @draft()
  @cancel()
  finished
}
