// The design ends up in picture.json, or else is printed.
import io
import unix
import server/scenarios {
  HostProcess, becomes_true, power_loss, read_file, set_disk_fault, wait, write_file,
}
import ../design { Design }
import ../design_file
import ../harbor
import ../inks
import ../sketches { harbor_design, sketch }
import ./machine {
  Syncs, expect_to_be_printed, harbor_with_box, has_left_screen, on_machine, open_print,
  open_with_sky_and_sun_done, paint_a_square, paint_the_box, press, put_design, quit, said_at_exit,
  saved_design, saved_guides, saved_picture, saved_text, screen, stops, warns_after,
}

// ## While the member paints

// `press` takes longer than the wait before a save, so this leaves a stroke that's still unsaved.
fn paint_at_the_last_moment(program: HostProcess) {
  program.type_text(paint_a_square)
  wait(50ms)
  expect screen(program).contains("Order  Red") and saved_picture() == harbor.sketch()
}

test "a stroke survives a power cut a second later" with scenarios {
  on_machine(() => {
    press(open_print(), paint_a_square, "Order  Red")
    wait(1s)
    power_loss()
    expect saved_picture() == sketch(["4"])
  })
}

test "a stroke is saved in a quarter of a second, whatever the member does next" with scenarios {
  (keys, columns) = each(("", 80), ("\te", 80), ("", 40))
  on_machine(() => {
    program = open_print()
    wait(1s)
    press(program, paint_a_square, "Order  Red")
    program.type_text(keys)
    program.resize(columns, 24)
    for _ in 0..6 {
      program.type_text("l")
      wait(50ms)
    }

    power_loss()
    expect saved_picture() == sketch(["4"])
  })
}

test "no control key keeps a stroke from being saved in a quarter of a second" with scenarios {
  key = u8(each(0..32))
  on_machine(() => {
    program = open_print()
    paint_at_the_last_moment(program)
    program.type_bytes([key])
    wait(250ms)
    power_loss()
    expect saved_picture() == sketch(["4"])
  })
}

test "a stroke is saved before Ctrl-Z suspends the program" with scenarios {
  keys = each("", "\te")
  on_machine(() => {
    program = open_print()
    paint_at_the_last_moment(program)
    program.type_text(keys + "\x1a")
    wait(50ms)
    expect has_left_screen(program)
    power_loss()
    expect saved_picture() == sketch(["4"])
  })
}

test "Ctrl-Z saves at once, even when it only closes a question" with scenarios {
  on_machine(() => {
    program = open_print()
    paint_at_the_last_moment(program)
    program.type_text("x\x1a")
    wait(50ms)
    expect saved_picture() == sketch(["4"]) and not has_left_screen(program)
  })
}

test "a stage that's recorded or taken back survives a power cut" with scenarios {
  (keys, done): (Str, List<inks.Ink>) = each(("cy", [0, 1, 3]), ("Cy", [0]))
  on_machine(() => {
    open_with_sky_and_sun_done().type_text("\t\t" + keys)
    wait(300ms)
    power_loss()
    expect saved_design().done == done
  })
}

// ## When the program stops

test "a new print is saved even if nothing is painted" with scenarios {
  on_machine(() => {
    quit(open_print())
    expect saved_picture() == harbor.sketch()
  })
}

test "Ctrl-C saves, but isn't a success" with scenarios {
  on_machine(() => {
    program = open_print()
    program.type_text(paint_a_square + "\x03")
    expect program.wait_for_exit(1s) == 130 and saved_picture() == sketch(["4"])
  })
}

test "a signal saves the last stroke, and the terminal is put back" with scenarios {
  (signal, exit_code) = each((unix.SignalKind.term, 143), (:hup, 129), (:int, 130), (:quit, 131))
  on_machine(() => {
    program = open_print()
    paint_at_the_last_moment(program)
    program.signal(signal)
    expect program.wait_for_exit(10s) == exit_code
    expect saved_picture() == sketch(["4"])
    expect has_left_screen(program)
  })
}

test "the last stroke is saved when the input ends" with scenarios {
  on_machine(() => {
    program = open_print()
    paint_at_the_last_moment(program)
    program.close_input()
    expect program.wait_for_exit(10s) is not none and saved_picture() == sketch(["4"])
  })
}

test "a second Ctrl-C doesn't cut the last save short" with scenarios {
  on_machine(() => {
    program = open_print()
    wait(1s)
    set_disk_fault(:slow(1s))
    program.type_text(paint_a_square + "\x03")
    wait(500ms)

    // The terminal is back to normal by now, so the key is a signal.
    program.signal(:int)
    expect program.wait_for_exit(10s) == 130 and saved_picture() == sketch(["4"])
  })
}

test "no signal gets in the way of the last save, however the screen was closed" with scenarios {
  set_time_limit(120s)
  (stop, exit_code) = each(stops)
  next: unix.SignalKind = each(:term, :hup, :int, :quit)
  delay = each(50ms, 1s, 7s)
  on_machine(() => {
    program = open_print()
    set_disk_fault(:slow(8s))
    paint_at_the_last_moment(program)
    stop.send_to(program)
    wait(delay)
    program.signal(next)
    expect program.wait_for_exit(1m) == exit_code
    power_loss()
    expect saved_picture() == sketch(["4"])
  })
}

test "nothing is written or said at the end, if the file holds the design" with scenarios {
  has_failed = each(false, true)
  on_machine(() => {
    // A save would take the extra line away.
    text = design_file.encode(harbor_with_box()) + "\n"
    write_file("print/picture.json", text)
    program = open_print()
    if has_failed {
      set_disk_fault(:full)
      press(program, "xy", "Not saved")
      program.type_text("u")
    }

    quit(program)
    expect said_at_exit(program).is_empty() and read_file("print/picture.json") == text
  })
}

// ## On a failing disk

test "a full disk is reported until there's room again" with scenarios {
  on_machine(() => {
    program = open_print()
    set_disk_fault(:full)
    press(program, paint_a_square, "Not saved")
    set_disk_fault(:ok)
    expect becomes_true(1s, () => not screen(program).contains("Not saved"))
    expect saved_picture() == sketch(["4"])
    quit(program)
  })
}

// A save can fail at its last sync, when the new file has already replaced the old one.
test "undoing a change whose save failed brings the saved picture back" with scenarios {
  syncs = each(0..2)
  on_machine(() => {
    program = open_print()
    press(program, paint_a_square, "Order  Red")
    wait(1s)
    set_disk_fault(:error_after(syncs))
    press(program, "xy", "Not saved")
    set_disk_fault(:ok)
    program.type_text("u")
    quit(program)
    expect saved_picture() == sketch(["4"])
  })
}

test "a picture that can't be saved is printed at the end" with scenarios {
  on_machine(() => {
    program = open_print()
    set_disk_fault(:full)
    program.type_text(paint_a_square + "q")
    expect_to_be_printed(program, Design.new(sketch(["4"])), "the disk is full")
  })
}

test "a picture that can't be saved after a signal is printed too" with scenarios {
  on_machine(() => {
    program = open_print()
    set_disk_fault(:full)
    press(program, paint_a_square, "Order  Red")
    program.signal(:term)
    expect_to_be_printed(program, Design.new(sketch(["4"])), "the disk is full")
  })
}

test "a save that failed at its last sync is finished at the end, or else printed" with scenarios {
  has_recovered = each(false, true)
  on_machine(() => {
    program = open_print()
    wait(1s)
    set_disk_fault(:error_after(1))
    press(program, "9 LJ ", "Not saved")
    expect saved_design() == harbor_with_box()
    if has_recovered { set_disk_fault(:ok) }
    program.type_text("q")
    if not has_recovered { return expect_to_be_printed(program, harbor_with_box()) }
    expect program.wait_for_exit(1s) == 0
    power_loss()
    expect saved_design() == harbor_with_box()
  })
}

type Event = paint | undo | pause | disk_works | disk_fills | syncs_fail_after(Syncs)

type Events = List<Event> where it.size <= 12

test "whatever the disk does, the picture ends up saved or printed" (events: Events)
    with scenarios {
  on_machine(() => {
    program = open_print()
    program.type_text(paint_a_square)
    var row = "4"
    for event in events {
      match event {
        :paint => {
          program.type_text("l  ")
          row.add("4")
        }
        :undo => if row.size > 1 {
          program.type_text("uh")
          row.truncate(row.size - 1)
        }
        :pause => wait(300ms)
        :disk_works => set_disk_fault(:ok)
        :disk_fills => set_disk_fault(:full, optional: true)
        :syncs_fail_after(syncs) => set_disk_fault(:error_after(syncs), optional: true)
      }
    }

    program.type_text("q")
    exit_code = program.wait_for_exit(1s)
    power_loss()
    if exit_code == 0 {
      expect saved_picture() == sketch([row])
    } else {
      expect_to_be_printed(program, Design.new(sketch([row])))
    }
  })
}

// ## When another program changes the folder

test "a picture from elsewhere is reported until it's moved away" with scenarios {
  on_machine(() => {
    program = open_print()
    wait(1s)
    put_design(Design.new(sketch(["8"])))
    press(program, "g", "No guides were written: another program has changed picture.json")
    press(program, paint_a_square, "Not saved: another program has changed picture.json")
    io.rename("print/picture.json", "print/theirs.json")
    expect becomes_true(1s, () => not screen(program).contains("Not saved"))
    expect saved_picture() == sketch(["4"])
    quit(program)
  })
}

test "a backup that's put back while the print is open isn't saved over" with scenarios {
  on_machine(() => {
    program = open_print()
    wait(1s)
    io.copy_file("print/picture.json", "backup.json")
    program.type_text("9 lj ")
    expect becomes_true(1s, () => saved_picture() != harbor.sketch())
    io.copy_file("backup.json", "print/picture.json")
    press(program, "L lj ", "Not saved: another program has changed picture.json")
    expect saved_picture() == harbor.sketch()
  })
}

test "a window whose folder was renamed leaves alone the print that took its name" with scenarios {
  on_machine(() => {
    first = open_print()
    wait(1s)
    io.rename("print", "earlier")
    second = open_print()
    second.type_text(paint_a_square)
    quit(second)

    first.type_text("xyq")
    expect_to_be_printed(first, Design.new(sketch([])), "another program has changed")
    expect saved_picture() == sketch(["4"])
  })
}

test "a picture whose file was deleted is saved again, however the program stops" with scenarios {
  (stop, exit_code) = each(stops)
  on_machine(() => {
    program = open_print()
    paint_the_box(program)
    io.remove("print/picture.json")
    stop.send_to(program)
    expect program.wait_for_exit(10s) == exit_code and said_at_exit(program).is_empty()
    power_loss()
    expect saved_design() == harbor_with_box()
  })
}

test "a picture whose file was replaced or cut short is printed at the end" with scenarios {
  (is_cut_short, reason) = each((false, "another program has changed"), (true, "is damaged"))
  on_machine(() => {
    program = open_print()
    paint_the_box(program)
    before = design_file.encode(harbor_design())
    theirs = if is_cut_short { Text(before.first_bytes(100)) } else { before }
    write_file("print/picture.json", theirs)
    program.type_text("q")
    expect_to_be_printed(program, harbor_with_box(), reason)
    expect read_file("print/picture.json") == theirs
  })
}

test "a picture whose folder was deleted is printed at the end" with scenarios {
  on_machine(() => {
    program = open_print()
    paint_the_box(program)
    io.remove_tree("print")
    program.type_text("q")
    expect_to_be_printed(program, harbor_with_box(), "no such file or folder")
  })
}

test "a design that was printed opens in a new folder, with its done stages" with scenarios {
  on_machine(() => {
    first = open_print()
    paint_the_box(first)
    press(first, "\t\tcy", "✓Sky")
    io.remove_tree("print")
    first.type_text("q")
    expect_to_be_printed(first, Design { ..harbor_with_box(), done: [0] })

    printed = said_at_exit(first).cut_last('}').0 + "}"
    write_file("print/picture.json", printed)
    press(open_print(), "", "Order  ✓Sky  Sun  Sea  Red  Navy  Black")
    expect saved_picture().count(8) == 36
  })
}

test "g saves the picture again, once the file that replaced it is moved away" with scenarios {
  on_machine(() => {
    first = open_print()
    paint_the_box(first)
    first.type_text("\t\tcycy")
    wait(1s)
    put_design(harbor_design())
    press(first, "g", "No guides were written: another program has changed picture.json")
    expect saved_guides() is none

    io.rename("print/picture.json", "print/theirs.json")
    press(first, "g", "Wrote 6 guides")
    expect saved_design() == Design { ..harbor_with_box(), done: [0, 1] }
    quit(first)

    second = open_print()
    expect not warns_after(second, "")
    expect screen(second).contains("Order  ✓Sky  ✓Sun  Sea  Red  Navy  Black")
  })
}

test "g writes no guides if the picture is missing, and can't be saved again" with scenarios {
  on_machine(() => {
    program = open_print()
    paint_the_box(program)
    io.remove("print/picture.json")
    set_disk_fault(:full)
    press(program, "g", "No guides were written")
    press(program, "", "Not saved")
    set_disk_fault(:ok)
    wait(1s)
    expect saved_design() == harbor_with_box() and saved_guides() is none
  })
}

type Meddling =
  | paint
  | write_guides
  | pause
  | put_picture(Stray)
  | put_backup
  | put_text
  | move_away

type Stray = Int where 5 <= it <= 8

type Meddlings = List<Meddling> where it.size <= 10

// The other program might be an editor, a restore from a backup or a folder that's synced.
test "what another program puts in the folder is kept, and so is the member's picture" (
  events: Meddlings,
  paints_last: Bool,
  way: u8,
) with scenarios {
  set_time_limit(120s)
  (stop, usual_exit_code) = stops[way % stops.size]
  on_machine(() => {
    program = open_print()
    wait(1s)
    backup = saved_text()
    program.type_text(paint_a_square)
    wait(1s)
    var row = "4", theirs: Text? = none
    for event in if paints_last { events + [Meddling.paint] } else { events } {
      match event {
        :paint => {
          program.type_text("l  ")
          row.add("4")
        }
        :write_guides => {
          // Nothing is promised of a change that lands between a write's look and its rename.
          program.type_text("g")
          wait(30ms)
          expect read_file("print/picture.json") is not none
        }
        :pause => wait(300ms)
        :put_picture(ink) => theirs = design_file.encode(Design.new(sketch(["{ink}"])))
        :put_backup => theirs = backup
        :put_text => theirs = "shopping list"
        :move_away => {
          theirs = none
          for name in ["picture.json", "guides.html"] { io.remove("print/{name}") }
        }
      }

      if event is :put_picture(_) | :put_backup | :put_text and theirs is some(text) {
        write_file("print/picture.json", text)
        write_file("print/guides.html", "their guides")
      }
    }

    // A signal would overtake keys that haven't been read.
    if stop is :signal(_) { wait(30ms) }
    stop.send_to(program)
    exit_code = program.wait_for_exit(1s)
    if theirs is none {
      expect exit_code == usual_exit_code and saved_picture() == sketch([row])
    } else {
      expect read_file("print/picture.json") == theirs
      expect saved_guides() == "their guides"
      expect_to_be_printed(program, Design.new(sketch([row])))
    }
  })
}
