import ./sketches { Patch, patchwork, sketch }

fn sheets_for(design: Design) -> List<Text> {
  :printable(steps) = plan.make(design) else panic("it can't be printed")
  page = document(design, steps)
  page.text().split_text("<section>").map(part => Text(part)).split_off(1)
}

// Reads the squares of one of a sheet's paths back out of its SVG.
fn squares_in(sheet: Str, class: Str) -> List<(Int, Int)> {
  (_, some(rest)) = sheet.cut_text("class=\"{class}\" d=\"") else panic("no {class} path")
  var squares = List<(Int, Int)>()
  for mark in rest.cut('"').0.split('M') {
    (x, some(tail)) = mark.cut(' ') else continue
    y = tail.cut('h').0.cut('m').0
    squares.push((x.to_int() else panic("no x"), y.to_int() else panic("no y")))
  }

  squares
}

test "a sheet shows what to keep, what to cut and what's thin, mirrored" {
  [sky, navy] = sheets_for(Design.new(sketch(["07", "07"]))) else panic("not two sheets")
  expect sky.contains("Stage 1 of 2: Sky") and not sky.contains("Too thin")
  expect squares_in(sky, "raised") == [(34, 0), (35, 0), (34, 1), (35, 1)]
  expect squares_in(sky, "cut").size == width * height - 4

  expect navy.contains("Cut away what stays Sky, then print Navy.")
  expect navy.contains("Too thin: 2 squares.")
  expect squares_in(navy, "raised") == [(34, 0), (34, 1)]
  expect squares_in(navy, "thin") == [(34, 0), (34, 1)]
  expect squares_in(navy, "cut") == [(35, 0), (35, 1)]
}

test "someone who follows only the sheets prints the picture" (patches: List<Patch>) {
  design = Design.new(patchwork(patches))
  var cut_away = Set<(Int, Int)>(), paper = picture.blank()
  for sheet in sheets_for(design) {
    ink = design.shelf.find_where(tin => sheet.contains(": {tin.name}</h1>")) else panic("no ink")
    cut_away.extend(squares_in(sheet, "cut"))
    raised = squares_in(sheet, "raised")
    expect raised.size + cut_away.size == 36 * 30 and not raised.any(square => cut_away.has(square))
    for (x, y) in raised { paper.set(35 - x, y, ink) }
  }

  expect paper == design.picture
}

test "a sheet is the size of the block" {
  var design = Design.new(sketch(["0"]))
  design.measures.square_mm = 5
  expect sheets_for(design)[0].contains(`width="180mm" height="150mm"`)
}

test "an ink's name can't become markup" {
  var design = Design.new(sketch(["0"]))
  design.shelf[0].name = "<i>Sky & sea"
  expect sheets_for(design)[0].contains("&lt;i&gt;Sky &amp; sea")
}
