// The carving guides: a web page that prints as one sheet for each color, at the block's true size.
import markup
import ./color { paper_color }
import ./design { Design }
import ./grid { Column, Row, height, width }
import ./picture { Picture }
import ./plan { Step }

const style: Html = embed "guide_style.html"

// What's drawn on a square, in SVG's path commands, from its top left corner.
const solid = "h1v1h-1z"
const hatched = "m0 .5l.5 -.5m-.5 1l1 -1m-.5 1l.5 -.5"
const diamond = "m.5 .1l.4 .4l-.4 .4l-.4 -.4z"

pub fn document(design: Design, steps: [Step]) -> Html {
  // The guides are drawn from this design's own plan, whole and in order.
  proved require plan.make(design) is :printable(planned) and planned == steps

  sheets = List.filled_by(steps.size, at => sheet(design, steps, at))
  """
    <!doctype html>
    <html lang="en">
    <meta charset="utf-8">
    <title>Carving guides</title>
    {style}
    {sheets}
    </html>
    """
}

// A design's own guides always have its picture, as the paper after the last stage.
pub fn has_picture(page: [u8], design: Design) -> Bool {
  page.contains(paper_drawing(design, design.picture).text())
}

fn sheet(design: Design, steps: [Step], at: Size) -> Html {
  step = steps[at]
  thin_count = step.thin.count(true)
  var warning: Html = ""
  if thin_count > 0 {
    warning = """
      <p><b>Too thin: {thin_count.with_noun("square", "squares")}.</b> A diamond marks each ridge under
      {design.measures.ridge_mm} mm wide, which may break.</p>
      """
  }

  """
    <section>
    <header>
    <div>
    <h1>Stage {at + 1} of {steps.size}: {design.name_of(step.stage.ink)}</h1>
    <p><b>{plan.instruction(design.names(), steps, at)}</b> Pull all your prints before you cut again.</p>
    <p>Keep what's dark, and cut what's hatched. What's white is already gone.</p>
    {warning}
    <p>This is already mirrored, so trace it face up. Print it at 100%, and check that it measures
    {design.measures.block_size()}.</p>
    </div>
    <figure>{paper_drawing(design, step.stage.paper)}<figcaption>The paper after this stage</figcaption></figure>
    </header>
    {block_drawing(step, design.measures.square_mm)}
    </section>
    """
}

fn block_drawing(step: Step, square_mm: Int) -> Html {
  block = step.stage.block
  """
    <svg width="{width * square_mm}mm" height="{height * square_mm}mm" viewBox="0 0 {width} {height}">
    <path class="raised" d="{path_of(solid, (x, y) => block.at(x, y) is :raised)}"/>
    <path class="lines" d="{grid_lines()}"/>
    <path class="cut" d="{path_of(hatched, (x, y) => block.at(x, y) is :just_cut)}"/>
    <path class="thin" d="{path_of(diamond, (x, y) => step.thin.at(x, y))}"/>
    </svg>
    """
}

fn paper_drawing(design: Design, paper: Picture) -> Html {
  var layers = List<Html>()
  for ink in picture.inks_used(paper) {
    squares = path_of(solid, (x, y) => paper.at(x, y) == ink)
    layers.push("<path fill=\"{design.color_of(ink).hex()}\" d=\"{squares}\"/>")
  }

  """
    <svg width="{width * 4 / 3}mm" height="{height * 4 / 3}mm" viewBox="0 0 {width} {height}" shape-rendering="crispEdges">
    <rect width="{width}" height="{height}" fill="{paper_color.hex()}"/>{layers}
    </svg>
    """
}

fn path_of(mark: Str, is_marked: fn(Column, Row) -> Bool) -> Text {
  var path = ""
  for y in 0..height {
    for x in 0..width {
      if is_marked(x, y) { path.add("M{x} {y}{mark}") }
    }
  }

  path
}

fn grid_lines() -> Text {
  var path = ""
  for x in 1..width { path.add("M{x} 0v{height}") }
  for y in 1..height { path.add("M0 {y}h{width}") }
  path
}
