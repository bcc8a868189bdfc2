import ./sessions { app_with, frame_after }

test "a window that's too small says so, and takes no paint" {
  var app = app_with([])
  expect frame_after(edit app, "f ", size: each((79, 24), (80, 23)))
    .text()
    .contains("at least 80 by 24")
  expect app.work.design.picture == app_with([]).work.design.picture
}

test "a notice doesn't hide a failed save" {
  var app = App { ..app_with([]), notice: "Wrote 2 guides", save_problem: "Not saved" }
  expect frame_after(edit app, "").text().contains("Not saved  Wrote 2 guides")
}
