// Setting an ink's coverings from its color, with r.
import server/scenarios
import ../design
import ../harbor
import ../sketches { harbor_design }
import ./machine {
  cells_on, escape, on_machine, open_print, open_with_sky_and_sun_done, press, quit, right,
  saved_design, screen, warns_after,
}

const make_sky_gray = "\te\t\x15#404040\r"

test "in a new print r changes nothing, and leaves no warning or undo" with scenarios {
  on_machine(() => {
    program = open_print()
    press(program, "g", "Wrote 5 guides")
    expect not warns_after(program, "\t")
    for _ in 0..9 {
      press(program, "r", "The coverings already follow this ink's color.")
      expect not warns_after(program, "j")
    }

    expect not warns_after(program, "u") and saved_design() == harbor_design()
  })
}

test "r only works on the table, and then the warning and saving follow" with scenarios {
  on_machine(() => {
    first = open_print()
    press(first, make_sky_gray + "g", "Wrote 5 guides")
    gray = saved_design()

    // These are Stages and then Paint.
    for _ in 0..2 {
      expect not warns_after(first, "\t")
      before = cells_on(first)
      expect not warns_after(first, "r") and cells_on(first) == before
    }

    press(first, "\ter", "Skyr")
    press(first, "\tr", "#404040r")
    expect not warns_after(first, escape) and not screen(first).contains("Skyr")
    expect saved_design() == gray

    press(first, "r", "12 coverings changed.")
    expect warns_after(first, right)
    quit(first)

    second = open_print()
    expect warns_after(second, "") and screen(second).contains("Order  Sun  Sea  Red  Sky  Navy")
  })
}

test "a print still opens after r has gone against the stages that are done" with scenarios {
  on_machine(() => {
    first = open_with_sky_and_sun_done()
    press(first, make_sky_gray + "r", "11 coverings changed. 1 can't change")
    quit(first)
    press(open_print(), "", "Sea can't cover Sky, which is already printed.")
    expect saved_design().done == [0, 1]
  })
}
