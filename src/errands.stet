// Does what a key needs from the disk.
import ./app { App, Errand }
import ./folder
import ./kept_guides { KeptGuides }
import ./saving { Saver }

pub fn run(errand: Errand, edit app: App, edit saver: Saver, path: Path) {
  match errand {
    :save => saver.save_changes(edit app, path)
    :write_guides => write_guides(edit app, edit saver, path)
    :ask_to_record => app.ask_to_record(folder.load_guides(path))
  }
}

fn write_guides(edit app: App, edit saver: Saver, path: Path) {
  // No guides are written while the screen shows a stroke or a shape that they'd leave out.
  claim before folder.save_guides(_, _, _) { not (old app).easel.is_drawing() }

  // Nor are any written without a picture beside them.
  claim before folder.save_guides(_, _, _) {
    folder.save returned _ or (last folder.load returned found and found is not none)
  }

  // That picture is checked against the design on the screen.
  claim before Saver.ensure_own_picture(_, shown, _) { shown == (old app).work.design }

  // A write that fails may have replaced the file all the same, so it's read back either way.
  claim after folder.save_guides(_, _, _) returned _ { folder.load_guides called }
  claim after folder.save_guides(_, _, _) failed { folder.load_guides called }

  if app.easel.is_drawing() { return app.answers.push(:finish_the_shape) }
  (design, plan) = (app.work.design, app.work.plan)
  :printable(steps) =
    plan.value else return app.say("No guides were written, because these colors can't be printed.")

  if steps.is_empty() {
    return app.say("No guides were written, because the picture is blank.")
  }

  saver.ensure_own_picture(design, path) catch e { return app.say("No guides were written: {e}") }

  {
    folder.save_guides(path, design.value, steps)
    count = steps.size.with_noun("guide", "guides")
    app.say("Wrote {count} to print from a browser: {folder.guides_path(path).display()}")
  } catch e {
    app.say("No guides were written: {e}")
  }

  app.guides = KeptGuides.new(folder.load_guides(path), app.work)
}
