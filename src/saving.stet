// Decides when the design is saved, and whether picture.json may be replaced.
import extra/term_ui as ui
import ./app { App }
import ./design { Design }
import ./design_file
import ./folder { Failure }

const save_interval = 250ms

// What this window knows of picture.json. In its methods, `design` is the one on the screen.
pub type Saver {
  // The design that was last loaded or saved, unless a save has failed since. Another program may
  // have changed the file after that.
  saved: Frozen<Design>?,
  // The design that this window last loaded or saved, and any that it has tried to save since.
  own: List<Frozen<Design>>,
}

pub fn Saver.new(loaded: Design?) -> Saver {
  saved = loaded.map(design => Frozen.of(design))
  Saver { saved, own: if saved is some(design) { [design] } else { [] } }
}

// Whether this window may replace what picture.json holds. Nothing is lost if that's the design on
// the screen, whoever wrote it.
fn Saver.may_replace(self, found: Design?, design: Design) -> Bool {
  held = found else return true
  held == design or @own.any(own => own.value == held)
}

// The lock doesn't stop an editor from changing the file, or another folder from taking the name.
fn Saver.check(self, found: Design?, design: Design) {
  claim if succeeds { @may_replace(found, design) }

  if not @may_replace(found, design) {
    fail Failure { message: "another program has changed picture.json" }
  }
}

fn Saver.save(edit self, design: Frozen<Design>, path: Path) {
  // The write comes after a fresh look at picture.json, which found nobody else's work there.
  claim before folder.save(_, _) {
    last folder.load returned found and (old self).may_replace(found, design.value)
  }

  claim if succeeds {
    folder.save(design: design.value) returned _ and @saved == design
  }

  claim if fails { @saved is none }

  // Once a design is saved, an earlier one in the file can only have come from another program.
  claim if succeeds {
    every found: Design, shown: Design {
      @may_replace(found, shown) == (found == design.value or found == shown)
    }
  }

  // A save that fails may have replaced the file all the same.
  @saved = none
  @check(folder.load(path), design.value)
  @own.push_unique(design)
  folder.save(path, design.value)
  (@saved, @own) = (design, [design])
}

// Fails if picture.json holds somebody else's work, and saves the design if the file is missing.
pub fn Saver.ensure_own_picture(edit self, design: Frozen<Design>, path: Path) {
  claim if succeeds {
    last folder.load returned found
      and (old self).may_replace(found, design.value)
      and (found is not none or folder.save returned _)
  }

  claim before Saver.save(_, saved, _) { saved == design }

  found = folder.load(path)
  @check(found, design.value)
  if found is none { @save(design, path) }
}

// After a failure the member can go on painting, and `autosave` tries again.
pub fn Saver.save_changes(edit self, edit app: App, path: Path) {
  claim before Saver.save(_, saved, _) { saved == (old app).work.design }

  if @saved == app.work.design { return }
  @save(app.work.design, path) catch e { app.save_problem = "Not saved: {e}" }
}

// This is called at each pass of the view. Its timer only runs while there are changes to save.
pub fn Saver.autosave(edit self, edit app: App, path: Path) {
  if @saved == app.work.design { return app.save_problem.clear() }
  if ui.every("save", save_interval) { @save_changes(edit app, path) }
}

pub fn Saver.save_at_exit(edit self, app: App, path: Path) {
  proved require not app.easel.is_pen_down()

  // The design is saved now, or seen to be in the file, or else printed.
  claim if succeeds {
    folder.save(design: app.work.design.value) returned _
      or (last folder.load returned found and found == app.work.design.value)
  }

  claim before Saver.save(_, saved, _) { saved == app.work.design }

  // Changes that aren't saved yet reach the disk.
  claim if succeeds and old @saved != app.work.design {
    folder.save returned _ or folder.sync returned _
  }

  // Nothing is written to a file that holds the design.
  claim before folder.save(_, saved) {
    any folder.load returned found { found != saved }
  }

  claim if fails {
    any Console.print(text) returned _ { text == design_file.encode(app.work.design.value) }
  }

  design = app.work.design
  {
    if folder.load(path) != design.value {
      @save(design, path)
    } else if @saved != design {
      // A save that failed may have replaced the file, and not reached the disk.
      folder.sync(path)
    }
  } catch e {
    Console.print(design_file.encode(design.value))
    fail Failure { message: "can't save picture.json, so it's printed above: {e}" }
  }
}
