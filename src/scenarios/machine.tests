// Runs the real main on a simulated machine, where waiting takes no time. src/main.tests and the
// tests in this folder share these helpers.
import unix
import extra/tui
import server/scenarios { HostProcess, becomes_true, read_file, start_command, wait, write_file }
import ../design { Design }
import ../design_file
import ../guides
import ../main
import ../picture { Picture }
import ../plan
import ../sessions { cells_of, home }
import ../sketches { harbor_design }

// ## Running the program

pub fn on_machine(scene: fn()) { scenarios.run(main.main, autostart: false, scene) }

pub fn open_print() -> HostProcess {
  program = start_command("print", has_terminal: true)
  press(program, "", "One Block, Many Colors")
  program
}

pub fn open_with_sky_and_sun_done() -> HostProcess {
  put_design(harbor_design(done: [0, 1]))
  open_print()
}

pub fn quit(program: HostProcess) {
  program.type_text("q")
  expect program.wait_for_exit(1s) == 0
}

pub type Stop = key(Str) | signal(unix.SignalKind) | end_of_input

// Every way to stop, and its exit code.
pub const stops: List<(Stop, Int)> = [
  (:key("q"), 0),
  (:key("\x03"), 130),
  (:end_of_input, 130),
  (:signal(:term), 143),
  (:signal(:hup), 129),
  (:signal(:int), 130),
  (:signal(:quit), 131),
]

pub fn Stop.send_to(self, program: HostProcess) {
  match self {
    :key(key) => program.type_text(key)
    :signal(signal) => program.signal(signal)
    :end_of_input => program.close_input()
  }
}

// ## Typing

pub const escape = "\x1b"
pub const right = "\x1b[C"
pub const down = "\x1b[B"

// Clears the picture, and paints one red square.
pub const paint_a_square = "xy{home}5  "

// These leave the pen down after five black squares, and a black box without its second corner.
pub const start_a_stroke = "9d " + right.repeat(4)
pub const start_a_box = "9b " + right.repeat(2) + down.repeat(2)

pub fn press(program: HostProcess, keys: Str, expected: Str) {
  program.type_text(keys)
  expect becomes_true(1s, () => screen(program).contains(expected))
}

// Waits for the harbor to be saved, and then for 36 black squares on it.
pub fn paint_the_box(program: HostProcess) {
  wait(1s)
  program.type_text("9 LJ ")
  wait(1s)
}

// ## Reading the screen

fn frame_of(program: HostProcess) -> tui.Frame {
  var pane = tui.Pane.new(80, 24, 0)
  _ = pane.push(program.terminal_output().bytes)
  pane.frame(0)
}

pub fn screen(program: HostProcess) -> Text { frame_of(program).text() }

pub fn cells_on(program: HostProcess) -> List<List<(Char, tui.Style)>> {
  cells_of(frame_of(program))
}

pub const question = "Clear the whole picture? y clears it, any other key keeps it."

const old_guides = "The guides are out of date. New ones may not fit a block that's partly cut."

pub const old_guides_once_begun =
  "The guides are out of date. New ones will fit the stages that are done."

// Types the keys, and says whether the screen then warns of old guides.
pub fn warns_after(program: HostProcess, keys: Str) -> Bool {
  program.type_text(keys)
  wait(300ms)
  expected = if saved_design().done.is_empty() { old_guides } else { old_guides_once_begun }
  warns = screen(program).contains(expected)
  expect screen(program).contains("The guides are out of date.") == warns
  warns
}

const leave_the_screen = "\x1b[?1049l"

// Whether the terminal has been put back, at the end or for Ctrl-Z.
pub fn has_left_screen(program: HostProcess) -> Bool {
  program.terminal_output().contains(leave_the_screen)
}

pub fn said_at_exit(program: HostProcess) -> Text {
  program.terminal_output().cut_text(leave_the_screen).1 else panic("the screen is still open")
}

// The last save has to fail for this reason, and the whole design be printed instead.
pub fn expect_to_be_printed(program: HostProcess, design: Design, reason: Str = "") {
  expect program.wait_for_exit(1s) == 1
  said = said_at_exit(program).replace("\r\n", "\n")
  expect said.contains(design_file.encode(design))
  expect said.contains("can't save picture.json, so it's printed above") and said.contains(reason)
}

// ## The folder

pub fn saved_text() -> Text {
  read_file("print/picture.json") else panic("nothing is saved")
}

pub fn saved_design() -> Design { design_file.decode(saved_text()) }

pub fn saved_picture() -> Picture { saved_design().picture }

pub fn put_design(design: Design) { write_file("print/picture.json", design_file.encode(design)) }

pub fn saved_guides() -> Text? { read_file("print/guides.html") }

pub fn guide_count() -> Int { (saved_guides() else panic("no guides")).count("<h1>") }

// How many syncs succeed before a disk starts to fail.
pub type Syncs = Int where 0 <= it <= 2

// ## What to expect there

pub fn guides_for(design: Design) -> Text? {
  :printable(steps) = plan.make(design) else return none
  if steps.is_empty() { none } else { guides.document(design, steps).text() }
}

// What `start_a_stroke` paints, once the pen is lifted.
pub fn harbor_with_stroke() -> Design {
  var design = harbor_design()
  for x in 18..=22 { design.picture.set(x, 15, 8) }
  design
}

// What `paint_the_box` paints.
pub fn harbor_with_box() -> Design {
  var design = harbor_design()
  for y in 15..=20 {
    for x in 18..=23 { design.picture.set(x, y, 8) }
  }

  design
}
