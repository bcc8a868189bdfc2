// Recording stages, and what the done ones hold up.
import server/scenarios
import ./machine {
  on_machine, open_print, press, quit, saved_design, saved_guides, screen, warns_after,
}

test "recording leaves the guides as they are, and is remembered" with scenarios {
  on_machine(() => {
    first = open_print()
    press(first, "g", "Wrote 5 guides")
    page = saved_guides()
    expect not warns_after(first, "\t\tcycy")
    expect screen(first).contains("Order  ✓Sky [✓Sun] Sea  Red  Navy")
    press(first, "g", "Wrote 5 guides")
    expect saved_guides() == page

    press(first, "c", "Is stage 3, Sea, cut and printed? y records it.")
    expect not warns_after(first, "q") and not screen(first).contains("Is stage")
    quit(first)
    expect saved_design().done == [0, 1]

    second = open_print()
    expect not warns_after(second, "\t\t") and screen(second).contains("stage 3 of 5")
    expect screen(second).contains("Order  ✓Sky  ✓Sun [Sea] Red  Navy")
    press(second, "cycycyc", "no stage is left")
    quit(second)
    expect saved_design().done == [0, 1, 3, 4, 7]
  })
}

test "an ink that can't cover a done one holds up g and c" with scenarios {
  on_machine(() => {
    program = open_print()
    press(program, "\t\tcycycy\tH3  ", "Sand can't cover Sea, which is already printed.")
    press(program, "g", "No guides were written")
    press(program, "\t\tc", "Nothing can be recorded, because there's no plan")
    press(program, "y\t\tjjlll ", "Order  ✓Sky  ✓Sun  ✓Sea  Sand  Red  Navy")
    expect saved_guides() is none
  })
}
