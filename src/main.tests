// Opening a print, with the real main on a simulated machine. The rest of the tests that run it are
// in src/scenarios, with a file for each subject.
import extra/tui
import server/scenarios { read_file, run_command, start_command, wait, write_file }
import ./design_file
import ./sketches { harbor_design, sketch }
import ./scenarios/machine {
  cells_on, guide_count, harbor_with_box, on_machine, open_print, paint_a_square, press, quit,
  right, saved_design, saved_picture, screen,
}

test "the first print goes as README.md says" with scenarios {
  on_machine(() => {
    program = open_print()
    press(program, "9 LJ ", "Order  Sky  Sun  Sea  Red  Navy  Black")
    press(program, "\t\t", "Paper after stage 1 of 6")
    expect screen(program).contains("Cut away what stays bare paper, then print Sky.")
    press(program, right.repeat(5), "Cut away what stays Navy, then print Black.")
    press(program, "g", "Wrote 6 guides to print from a browser: print/guides.html")
    quit(program)
    expect saved_design() == harbor_with_box() and guide_count() == 6
  })
}

test "a new print starts with the harbor, and carries on where it was left" with scenarios {
  on_machine(() => {
    first = open_print()
    press(first, "", "Order  Sky  Sun  Sea  Red  Navy")
    first.type_text(paint_a_square)
    quit(first)
    expect saved_picture() == sketch(["4"])

    second = open_print()
    press(second, "", "Order  Red")
    quit(second)
  })
}

test "the harbor's inks and thin marks can be told apart on any terminal" with scenarios {
  settings: List<Str> = each(["COLORTERM=truecolor"], ["NO_COLOR=1"], ["TERM=vt100"])
  scenarios.run(main, autostart: false, settings: settings, () => {
    program = open_print()
    program.type_text("t")
    wait(1s)
    var shades = List<tui.Color>()
    for row in cells_on(program)[2..17] {
      for (symbol, style) in row[1..37] {
        shades.push_unique(if symbol == '▀' { style.color } else { style.background })
        shades.push_unique(style.background)
      }
    }

    // Five inks, bare paper, the marks and the cursor.
    expect shades.size == 8
    quit(program)
  })
}

test "of two windows that open at once, just one gets the print" with scenarios {
  on_machine(() => {
    windows = List.filled_by(2, _ => start_command("print", has_terminal: true))
    wait(1s)
    for window in windows {
      if window.exit_code() is none { window.type_text(paint_a_square + "q") }
    }

    expect windows.filter_map(window => window.wait_for_exit(1s)).sorted() == [0, 1]
    expect saved_picture() == sketch(["4"])
  })
}

test "a second window can't open the same print" with scenarios {
  on_machine(() => {
    first = open_print()
    second = run_command("print", has_terminal: true)
    expect second.exit_code == 1 and (second.stdout + second.stderr).contains("already open")
    quit(first)
  })
}

test "a picture that can't be read isn't replaced by a new one" with scenarios {
  on_machine(() => {
    write_file("print/picture.json/inside", "")
    outcome = run_command("print")
    expect outcome.exit_code == 1 and outcome.stderr.contains("can't read the picture")
  })
}

test "a file that isn't a picture is left alone" with scenarios {
  on_machine(() => {
    write_file("print/picture.json", "shopping list")
    outcome = run_command("print")
    expect outcome.exit_code == 1 and outcome.stderr.contains("picture.json is damaged")
    expect read_file("print/picture.json") == "shopping list"
  })
}

test "a picture whose record couldn't have happened is damaged, and left alone" with scenarios {
  on_machine(() => {
    text = design_file.encode(harbor_design()).replace(`"rows"`, `"done": [2, 1], "rows"`)
    write_file("print/picture.json", text)
    outcome = run_command("print")
    expect outcome.exit_code == 1
    expect outcome.stderr.contains("picture.json is damaged: its done stages couldn't have been")
    expect read_file("print/picture.json") == text
  })
}

test "it says so if there's no terminal" with scenarios {
  on_machine(() => {
    outcome = run_command("print")
    expect outcome.exit_code == 1 and outcome.stderr.contains("can't use the terminal")
  })
}
