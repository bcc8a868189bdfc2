// These tests run the real main on a simulated machine, where waiting takes no time.
import extra/tui
import server/scenarios {
  HostProcess, becomes_true, power_loss, read_file, run_command, set_disk_fault, start_command,
  wait, write_file,
}
import ./picture { Picture }
import ./sessions { home }
import ./sketches { sketch }

// Clears the picture, and paints one red square.
const paint_a_square = "x{home}5  "

fn on_machine(scene: fn()) { scenarios.run(main, autostart: false, scene) }

fn screen(program: HostProcess) -> Text {
  var pane = tui.Pane.new(80, 24, 0)
  _ = pane.push(program.terminal_output().bytes)
  pane.frame(0).text()
}

fn press(program: HostProcess, keys: Str, expected: Str) {
  program.type_text(keys)
  expect becomes_true(1s, () => screen(program).contains(expected))
}

fn open_print() -> HostProcess {
  program = start_command("print", has_terminal: true)
  press(program, "", "One Block, Many Colors")
  program
}

fn quit(program: HostProcess) {
  program.type_text("q")
  expect program.wait_for_exit(1s) == 0
}

fn saved_picture() -> Picture {
  design_file.decode(read_file("print/picture.json") else panic("nothing is saved")).picture
}

test "a new print starts with the harbor, and carries on where it was left" with scenarios {
  on_machine(() => {
    first = open_print()
    press(first, "", "Order  Sky  Sun  Sea  Red  Navy")
    first.type_text(paint_a_square)
    quit(first)
    expect saved_picture() == sketch(["4"])

    second = open_print()
    press(second, "", "Order  Red")
    quit(second)
  })
}

test "Ctrl-C saves, but isn't a success" with scenarios {
  on_machine(() => {
    program = open_print()
    program.type_text(paint_a_square + "\x03")
    expect program.wait_for_exit(1s) == 130 and saved_picture() == sketch(["4"])
  })
}

test "a signal saves the last stroke, and the terminal is put back" with scenarios {
  on_machine(() => {
    program = open_print()
    press(program, paint_a_square, "Order  Red")
    program.signal(each(:term, :hup))
    _ = program.wait_for_exit(10s)
    expect saved_picture() == sketch(["4"])
    expect program.terminal_output().contains("\x1b[?1049l")
  })
}

test "a stroke survives a power cut a second later" with scenarios {
  on_machine(() => {
    press(open_print(), paint_a_square, "Order  Red")
    wait(1s)
    power_loss()
    expect saved_picture() == sketch(["4"])
  })
}

test "a second window can't open the same print" with scenarios {
  on_machine(() => {
    first = open_print()
    second = run_command("print", has_terminal: true)
    expect second.exit_code == 1 and (second.stdout + second.stderr).contains("already open")
    quit(first)
  })
}

test "a full disk is reported until there's room again" with scenarios {
  on_machine(() => {
    program = open_print()
    set_disk_fault(:full)
    press(program, paint_a_square, "Not saved")
    set_disk_fault(:ok)
    expect becomes_true(1s, () => not screen(program).contains("Not saved"))
    expect saved_picture() == sketch(["4"])
    quit(program)
  })
}

// A save can fail at its last sync, when the new file has already replaced the old one.
test "undoing a change whose save failed brings the saved picture back" with scenarios {
  syncs = each(0..2)
  on_machine(() => {
    program = open_print()
    press(program, paint_a_square, "Order  Red")
    wait(1s)
    set_disk_fault(:error_after(syncs))
    press(program, "x", "Not saved")
    set_disk_fault(:ok)
    program.type_text("u")
    quit(program)
    expect saved_picture() == sketch(["4"])
  })
}

test "a picture that can't be saved is printed at the end" with scenarios {
  on_machine(() => {
    program = open_print()
    set_disk_fault(:full)
    program.type_text(paint_a_square + "q")
    expect program.wait_for_exit(1s) == 1 and program.terminal_output().contains(`"5.....`)
  })
}

test "a file that isn't a picture is left alone" with scenarios {
  on_machine(() => {
    write_file("print/picture.json", "shopping list")
    outcome = run_command("print")
    expect outcome.exit_code == 1 and outcome.stderr.contains("picture.json is damaged")
    expect read_file("print/picture.json") == "shopping list"
  })
}

test "it says so if there's no terminal" with scenarios {
  on_machine(() => {
    outcome = run_command("print")
    expect outcome.exit_code == 1 and outcome.stderr.contains("can't use the terminal")
  })
}

fn guide_count() -> Int {
  (read_file("print/guides.html") else panic("no guides")).count("<h1>")
}

test "g writes a guide for every color, in place of the old ones" with scenarios {
  on_machine(() => {
    program = open_print()
    press(program, "g", "Wrote 5 guides to print from a browser: print/guides.html")
    expect guide_count() == 5

    press(program, paint_a_square, "Order  Red")
    expect not screen(program).contains("Wrote")
    press(program, "g", "Wrote 1 guide ")
    expect guide_count() == 1
    quit(program)
  })
}

test "g says why it wrote nothing" with scenarios {
  on_machine(() => {
    program = open_print()
    wait(1s)
    set_disk_fault(:full)
    press(program, "g", "the disk is full")
    set_disk_fault(:ok)
    press(program, "xg", "because the picture is blank")
    press(program, "u\tj g", "because these colors can't be printed")
    expect read_file("print/guides.html") is none
    quit(program)
  })
}
