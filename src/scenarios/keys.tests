// What any key at all may do: by itself, as the reply to a question, and with Alt.
import server/scenarios { HostProcess, becomes_true, wait }
import ../design
import ../harbor
import ../sessions
import ../sketches { harbor_design }
import ./machine {
  cells_on, down, escape, harbor_with_box, harbor_with_stroke, has_left_screen, on_machine,
  open_print, open_with_sky_and_sun_done, paint_the_box, press, question, quit, right, saved_design,
  saved_guides, saved_picture, screen, start_a_box, start_a_stroke, stops,
}

// Every ASCII key, and some that are sent as sequences.
const keyboard: List<Text> = List.filled_by(128, code => "{Char(u8(code))}")
  + ["é", right, down, sessions.shift_tab, "\x1b[3~", "\x1bOA"]

// All but Ctrl-C, and a y that's pasted.
const every_key: List<Text> = keyboard.filter(key => key != "\x03") + ["\x1b[200~y\x1b[201~"]

test "no single key costs the picture, even if the program is stopped at once" with scenarios {
  set_time_limit(120s)
  key = each(every_key.filter(key => key != "\x1a"))
  on_machine(() => {
    program = open_print()
    program.type_text(key)
    wait(100ms)
    if program.exit_code() is none { program.signal(:hup) }
    expect program.wait_for_exit(10s) is not none and saved_picture() == harbor.sketch()
  })
}

// ## Questions

// Types each key after `asking`, which may open a question. A `pause` later, the screen has to be
// as it was.
fn expect_no_effect(program: HostProcess, asking: Str, keys: [Text], pause: Duration) {
  (before, design) = (cells_on(program), saved_design())
  for key in keys {
    program.type_text(asking + key)
    wait(pause)
    expect cells_on(program) == before and program.exit_code() is none
  }

  expect saved_design() == design and saved_guides() is none and not has_left_screen(program)
}

test "x and then q only closes the question, and Ctrl-C keeps the picture" with scenarios {
  on_machine(() => {
    program = open_print()
    program.type_text("xq")
    wait(1s)
    expect saved_picture() == harbor.sketch() and program.exit_code() is none
    expect not screen(program).contains(question)

    press(program, "x", question)
    program.type_text("\x03")
    expect program.wait_for_exit(1s) == 130 and saved_picture() == harbor.sketch()
  })
}

test "stopping during the question keeps the picture" with scenarios {
  (stop, exit_code) = each(stops[1..])
  on_machine(() => {
    program = open_print()
    press(program, start_a_stroke + "x", question)
    stop.send_to(program)
    expect program.wait_for_exit(10s) == exit_code and saved_design() == harbor_with_stroke()
  })
}

test "stopping during a question about a stage leaves the record as it is" with scenarios {
  ((stop, exit_code), key) = (each(stops[1..]), each("c", "C"))
  on_machine(() => {
    program = open_with_sky_and_sun_done()
    press(program, "\t\t" + key, "? y ")
    stop.send_to(program)
    expect program.wait_for_exit(10s) == exit_code and saved_design().done == [0, 1]
  })
}

test "after x, every key but y closes the question, and does nothing else" with scenarios {
  set_time_limit(120s)
  on_machine(() => {
    program = open_print()
    press(program, start_a_stroke, "23,16 on")
    expect_no_effect(program, "x", every_key.filter(key => key != "y"), pause: 300ms)
    expect saved_picture() == harbor.sketch()
  })
}

test "after c or C, every key but y closes the question, and does nothing else" with scenarios {
  set_time_limit(120s)
  asking = each("c", "C")
  on_machine(() => {
    program = open_with_sky_and_sun_done()
    press(program, "\t\t", "stage 3 of 5")
    expect_no_effect(program, asking, every_key.filter(key => key != "y"), pause: 300ms)
    expect saved_design().done == [0, 1]
  })
}

// ## Alt and Esc

fn alt(key: Str) -> Text { escape + key }

// Terminals put Esc before the key, or else number the modifier. Two Escs together are just that.
const every_alt_key: List<Text> = keyboard.filter(key => key != escape).map(key => alt(key))
  + ["\x1b[1;3B", "\x1b[1;3C", "\x1b[1;4D", "\x1b[3;3~"]

test "Alt-Backspace doesn't close an ink's form" with scenarios {
  on_machine(() => {
    program = open_print()
    paint_the_box(program)
    program.type_text("\te" + alt("\x7f"))
    wait(100ms)
    expect screen(program).contains("Esc cancel")
    program.type_text("\x15Blue\r")
    quit(program)
    expect saved_design().shelf[0].name == "Blue" and saved_picture() == harbor_with_box().picture
  })
}

test "Alt with a key keeps a stroke, and Esc alone drops it" with scenarios {
  (keys, squares) = each((alt("f") + alt("u") + alt("q"), 6), (escape, 0))
  on_machine(() => {
    program = open_print()
    program.type_text("9d lllll" + keys)
    wait(100ms)
    expect screen(program).contains("Space lifts the pen.") == (squares > 0)
    quit(program)
    expect saved_picture().count(8) == squares
  })
}

test "two Escs together count as Esc, and drop a stroke or close a form" with scenarios {
  on_machine(() => {
    program = open_print()
    press(program, "9d lll", "Space lifts the pen.")
    press(program, escape + escape, "Space puts the pen down.")
    press(program, "\tex", "Skyx")
    program.type_text(escape + escape)
    expect becomes_true(1s, () => not screen(program).contains("Esc cancel"))
    quit(program)
    expect saved_design() == harbor_design()
  })
}

test "Alt-Y doesn't clear the picture" with scenarios {
  on_machine(() => {
    program = open_print()
    press(program, "x", question)
    program.type_text(alt("y"))
    wait(100ms)
    expect not screen(program).contains(question)
    quit(program)
    expect saved_picture() == harbor.sketch()
  })
}

test "outside a form, Alt with any key closes a question, and does nothing else" with scenarios {
  set_time_limit(120s)
  (keys, asking) = each(
    (start_a_stroke, ""),
    (start_a_stroke, "x"),
    ("9 lj " + start_a_box + "\tjg", ""),
    ("\t\tl", ""),
    ("\t\t", "c"),
    ("\t\tcy", "C"),
  )
  on_machine(() => {
    program = open_print()
    program.type_text(keys)
    wait(1s)
    expect_no_effect(program, asking, every_alt_key, pause: 100ms)
  })
}

test "in a form, Alt with any key at most edits the text, and types nothing" with scenarios {
  set_time_limit(120s)
  on_machine(() => {
    program = open_print()
    press(program, "\te", "Esc cancel")
    for key in every_alt_key {
      // The dot shows that the name still has the focus.
      program.type_text("\x05\x15Blue" + key)
      wait(100ms)
      program.type_text("\x05.")
      wait(10ms)
      expect ["Blue.", "."].any(name => screen(program).contains("Name   {name} "))
    }

    expect saved_design() == harbor_design() and program.exit_code() is none
  })
}
