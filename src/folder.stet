// The folder in which a print is kept.
import file_details
import io
import ./design { Design }
import ./design_file
import ./guides
import ./kept_guides { GuidesFile }
import ./plan { Step }

pub data Failure { message: LogLine }

pub Failure is Shown {
  fn text(self) -> LogLine { @message }
}

// Makes the folder if it's new, and keeps other copies of the program out for as long as the result
// is held, since each would save over the other's work.
pub fn reserve(folder: Path) -> io.Lock {
  {
    io.make_folders(folder)
    io.lock("{folder}/", 0s)
  } catch e {
    if e.reason is :busy {
      fail Failure { message: "that print is already open in another window" }
    }

    fail Failure { message: "can't use that folder: {e}" }
  }
}

fn design_path(folder: Path) -> Path { "{folder}/picture.json" }

fn unreadable(cause: io.Error) -> Failure { Failure { message: "can't read the picture: {cause}" } }

// Returns none if nothing has been saved there.
pub fn load(folder: Path) -> Design? {
  // Only a file that's missing counts as no picture, since a new one would be saved over it.
  claim if succeeds and result is none {
    file_details.open_regular_file failed io.Error { reason: :missing, .. }
  }

  claim if succeeds { design_file.decode never failed }

  // Reading a named pipe could wait forever.
  file = file_details.open_regular_file(design_path(folder)) catch e {
    if e.reason is :missing { return none }
    fail unreadable(e)
  }

  contents = file.read_all() catch e { fail unreadable(e) }

  design_file.decode(contents) catch e { fail Failure { message: "picture.json is damaged: {e}" } }
}

pub fn save(folder: Path, design: Design) {
  claim if succeeds {
    any io.save(_, contents, durable) returned _ {
      durable and contents == design_file.encode(design).bytes
    }
  }

  io.save(design_path(folder), design_file.encode(design))
}

// Makes sure that what picture.json holds would survive a power cut.
pub fn sync(folder: Path) {
  claim if succeeds { io.sync returned _ and io.sync_parent returned _ }

  io.sync(design_path(folder))
  io.sync_parent(design_path(folder))
}

pub fn guides_path(folder: Path) -> Path { "{folder}/guides.html" }

pub fn load_guides(folder: Path) -> GuidesFile {
  claim if result is :missing { io.stat returned none }
  claim never uses files except [files.read]

  path = guides_path(folder)
  found = io.stat(path) catch _ { return :unreadable }
  stat = found else return :missing

  // Reading a named pipe could wait forever.
  if stat.kind is not :file { return :unreadable }
  page = io.read(path) catch _ { return :unreadable }
  :page(Frozen.of(page))
}

// All the sheets are in one file, so that those of two different plans can't get mixed up.
pub fn save_guides(folder: Path, design: Design, steps: [Step]) {
  proved require plan.make(design) is :printable(planned) and planned == steps

  if io.is_within(guides_path(folder), design_path(folder)) {
    fail Failure { message: "a link makes guides.html and picture.json one file" }
  }

  io.save(guides_path(folder), guides.document(design, steps).text())
}
