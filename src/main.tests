// These tests run the real main on a simulated machine, where waiting takes no time.
import extra/tui
import server/scenarios { read_file, run_command, start_command, wait, write_file }
import ./design { Design }
import ./design_file
import ./harbor
import ./sketches { sketch }
import ./scenarios/machine {
  cells_on, escape, on_machine, open_print, open_with_sky_and_sun_done, paint_a_square, press, quit,
  right, saved_design, saved_picture, screen, warns_after,
}

test "a new print starts with the harbor, and carries on where it was left" with scenarios {
  on_machine(() => {
    first = open_print()
    press(first, "", "Order  Sky  Sun  Sea  Red  Navy")
    first.type_text(paint_a_square)
    quit(first)
    expect saved_picture() == sketch(["4"])

    second = open_print()
    press(second, "", "Order  Red")
    quit(second)
  })
}

test "the harbor's inks and thin marks can be told apart on any terminal" with scenarios {
  settings: List<Str> = each(["COLORTERM=truecolor"], ["NO_COLOR=1"], ["TERM=vt100"])
  scenarios.run(main, autostart: false, settings: settings, () => {
    program = open_print()
    program.type_text("t")
    wait(1s)
    var shades = List<tui.Color>()
    for row in cells_on(program)[2..17] {
      for (symbol, style) in row[1..37] {
        shades.push_unique(if symbol == '▀' { style.color } else { style.background })
        shades.push_unique(style.background)
      }
    }

    // Five inks, bare paper, the marks and the cursor.
    expect shades.size == 8
    quit(program)
  })
}

test "of two windows that open at once, just one gets the print" with scenarios {
  on_machine(() => {
    windows = List.filled_by(2, _ => start_command("print", has_terminal: true))
    wait(1s)
    for window in windows {
      if window.exit_code() is none { window.type_text(paint_a_square + "q") }
    }

    expect windows.filter_map(window => window.wait_for_exit(1s)).sorted() == [0, 1]
    expect saved_picture() == sketch(["4"])
  })
}

test "a second window can't open the same print" with scenarios {
  on_machine(() => {
    first = open_print()
    second = run_command("print", has_terminal: true)
    expect second.exit_code == 1 and (second.stdout + second.stderr).contains("already open")
    quit(first)
  })
}

test "a picture that can't be read isn't replaced by a new one" with scenarios {
  on_machine(() => {
    write_file("print/picture.json/inside", "")
    outcome = run_command("print")
    expect outcome.exit_code == 1 and outcome.stderr.contains("can't read the picture")
  })
}

test "a file that isn't a picture is left alone" with scenarios {
  on_machine(() => {
    write_file("print/picture.json", "shopping list")
    outcome = run_command("print")
    expect outcome.exit_code == 1 and outcome.stderr.contains("picture.json is damaged")
    expect read_file("print/picture.json") == "shopping list"
  })
}

test "a picture whose record couldn't have happened is damaged, and left alone" with scenarios {
  on_machine(() => {
    text =
      design_file.encode(Design.new(harbor.sketch())).replace(`"rows"`, `"done": [2, 1], "rows"`)
    write_file("print/picture.json", text)
    outcome = run_command("print")
    expect outcome.exit_code == 1
    expect outcome.stderr.contains("picture.json is damaged: its done stages couldn't have been")
    expect read_file("print/picture.json") == text
  })
}

test "it says so if there's no terminal" with scenarios {
  on_machine(() => {
    outcome = run_command("print")
    expect outcome.exit_code == 1 and outcome.stderr.contains("can't use the terminal")
  })
}

test "in a new print r changes nothing, and leaves no warning or undo" with scenarios {
  on_machine(() => {
    program = open_print()
    press(program, "g", "Wrote 5 guides")
    expect not warns_after(program, "\t")
    for _ in 0..9 {
      press(program, "r", "The coverings already follow this ink's color.")
      expect not warns_after(program, "j")
    }

    expect not warns_after(program, "u") and saved_design() == Design.new(harbor.sketch())
  })
}

const make_sky_gray = "\te\t\x15#404040\r"

test "r only works on the table, and then the warning and saving follow" with scenarios {
  on_machine(() => {
    first = open_print()
    press(first, make_sky_gray + "g", "Wrote 5 guides")
    gray = saved_design()

    // These are Stages and then Paint.
    for _ in 0..2 {
      expect not warns_after(first, "\t")
      before = cells_on(first)
      expect not warns_after(first, "r") and cells_on(first) == before
    }

    press(first, "\ter", "Skyr")
    press(first, "\tr", "#404040r")
    expect not warns_after(first, escape) and not screen(first).contains("Skyr")
    expect saved_design() == gray

    press(first, "r", "12 coverings changed.")
    expect warns_after(first, right)
    quit(first)

    second = open_print()
    expect warns_after(second, "") and screen(second).contains("Order  Sun  Sea  Red  Sky  Navy")
  })
}

test "a print still opens after r has gone against the stages that are done" with scenarios {
  on_machine(() => {
    first = open_with_sky_and_sun_done()
    press(first, make_sky_gray + "r", "11 coverings changed. 1 can't change")
    quit(first)
    press(open_print(), "", "Sea can't cover Sky, which is already printed.")
    expect saved_design().done == [0, 1]
  })
}
