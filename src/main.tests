// These tests run the real main on a simulated machine, where waiting takes no time.
import io
import extra/tui
import server/scenarios {
  HostProcess, read_file, run_command, set_disk_fault, start_command, wait, write_file,
}
import ./design { Design }
import ./design_file
import ./harbor
import ./inks
import ./plan
import ./sketches { sketch }
import ./scenarios/machine {
  Syncs, cells_on, escape, guide_count, guides_for, old_guides_once_begun, on_machine, open_print,
  open_with_sky_and_sun_done, paint_a_square, press, quit, right, saved_design, saved_guides,
  saved_picture, screen, warns_after,
}

test "a new print starts with the harbor, and carries on where it was left" with scenarios {
  on_machine(() => {
    first = open_print()
    press(first, "", "Order  Sky  Sun  Sea  Red  Navy")
    first.type_text(paint_a_square)
    quit(first)
    expect saved_picture() == sketch(["4"])

    second = open_print()
    press(second, "", "Order  Red")
    quit(second)
  })
}

test "the harbor's inks and thin marks can be told apart on any terminal" with scenarios {
  settings: List<Str> = each(["COLORTERM=truecolor"], ["NO_COLOR=1"], ["TERM=vt100"])
  scenarios.run(main, autostart: false, settings: settings, () => {
    program = open_print()
    program.type_text("t")
    wait(1s)
    var shades = List<tui.Color>()
    for row in cells_on(program)[2..17] {
      for (symbol, style) in row[1..37] {
        shades.push_unique(if symbol == '▀' { style.color } else { style.background })
        shades.push_unique(style.background)
      }
    }

    // Five inks, bare paper, the marks and the cursor.
    expect shades.size == 8
    quit(program)
  })
}

test "of two windows that open at once, just one gets the print" with scenarios {
  on_machine(() => {
    windows = List.filled_by(2, _ => start_command("print", has_terminal: true))
    wait(1s)
    for window in windows {
      if window.exit_code() is none { window.type_text(paint_a_square + "q") }
    }

    expect windows.filter_map(window => window.wait_for_exit(1s)).sorted() == [0, 1]
    expect saved_picture() == sketch(["4"])
  })
}

test "a second window can't open the same print" with scenarios {
  on_machine(() => {
    first = open_print()
    second = run_command("print", has_terminal: true)
    expect second.exit_code == 1 and (second.stdout + second.stderr).contains("already open")
    quit(first)
  })
}

test "a picture that can't be read isn't replaced by a new one" with scenarios {
  on_machine(() => {
    write_file("print/picture.json/inside", "")
    outcome = run_command("print")
    expect outcome.exit_code == 1 and outcome.stderr.contains("can't read the picture")
  })
}

test "a file that isn't a picture is left alone" with scenarios {
  on_machine(() => {
    write_file("print/picture.json", "shopping list")
    outcome = run_command("print")
    expect outcome.exit_code == 1 and outcome.stderr.contains("picture.json is damaged")
    expect read_file("print/picture.json") == "shopping list"
  })
}

test "a picture whose record couldn't have happened is damaged, and left alone" with scenarios {
  on_machine(() => {
    text =
      design_file.encode(Design.new(harbor.sketch())).replace(`"rows"`, `"done": [2, 1], "rows"`)
    write_file("print/picture.json", text)
    outcome = run_command("print")
    expect outcome.exit_code == 1
    expect outcome.stderr.contains("picture.json is damaged: its done stages couldn't have been")
    expect read_file("print/picture.json") == text
  })
}

test "it says so if there's no terminal" with scenarios {
  on_machine(() => {
    outcome = run_command("print")
    expect outcome.exit_code == 1 and outcome.stderr.contains("can't use the terminal")
  })
}

test "a change of order makes the guides old on every screen, until it's undone" with scenarios {
  on_machine(() => {
    program = open_print()
    expect not warns_after(program, "") and not warns_after(program, "g\t")
    expect warns_after(program, right + " ")
    expect screen(program).contains("Order  Sun  Sky  Sea  Red  Navy")
    for _ in 0..3 { expect warns_after(program, "\t") }

    expect not warns_after(program, "u")
  })
}

test "old guides are still old after reopening, and new ones are still new" with scenarios {
  on_machine(() => {
    first = open_print()
    expect warns_after(first, "g\t\t+")
    quit(first)

    second = open_print()
    expect warns_after(second, "") and not warns_after(second, "g" + right)
    quit(second)
    expect not warns_after(open_print(), "")
  })
}

test "an ink that isn't used doesn't make the guides old, but a blank picture does" with scenarios {
  on_machine(() => {
    program = open_print()
    expect not warns_after(program, "g\tjjjjj ")
    expect screen(program).contains("Pine can't cover Sky.")
    expect warns_after(program, "\t\txy") and screen(program).contains("The picture is blank.")
    expect not warns_after(program, "u")
    quit(program)
    expect saved_picture() == harbor.sketch()
  })
}

test "guides that can't be read are old, and the print still opens" with scenarios {
  name = each("guides.html", "guides.html/inside")
  on_machine(() => {
    write_file("print/{name}", [0xff, 0xfe])
    program = open_print()
    expect warns_after(program, "")
    quit(program)
  })
}

// A write can fail at its last sync, when the new file has already replaced the old one.
test "after a g that fails, the warning goes by the guides that are left" with scenarios {
  (syncs, is_replaced) = each((0, false), (1, true))
  on_machine(() => {
    program = open_print()
    expect warns_after(program, "g9  ")
    wait(1s)
    set_disk_fault(:error_after(syncs))
    press(program, "g", "No guides were written")
    set_disk_fault(:ok)
    expect guide_count() == if is_replaced { 6 } else { 5 }
    expect warns_after(program, right) != is_replaced and warns_after(program, "u") == is_replaced
  })
}

test "in a new print r changes nothing, and leaves no warning or undo" with scenarios {
  on_machine(() => {
    program = open_print()
    press(program, "g", "Wrote 5 guides")
    expect not warns_after(program, "\t")
    for _ in 0..9 {
      press(program, "r", "The coverings already follow this ink's color.")
      expect not warns_after(program, "j")
    }

    expect not warns_after(program, "u") and saved_design() == Design.new(harbor.sketch())
  })
}

const make_sky_gray = "\te\t\x15#404040\r"

test "r only works on the table, and then the warning and saving follow" with scenarios {
  on_machine(() => {
    first = open_print()
    press(first, make_sky_gray + "g", "Wrote 5 guides")
    gray = saved_design()

    // These are Stages and then Paint.
    for _ in 0..2 {
      expect not warns_after(first, "\t")
      before = cells_on(first)
      expect not warns_after(first, "r") and cells_on(first) == before
    }

    press(first, "\ter", "Skyr")
    press(first, "\tr", "#404040r")
    expect not warns_after(first, escape) and not screen(first).contains("Skyr")
    expect saved_design() == gray

    press(first, "r", "12 coverings changed.")
    expect warns_after(first, right)
    quit(first)

    second = open_print()
    expect warns_after(second, "") and screen(second).contains("Order  Sun  Sea  Red  Sky  Navy")
  })
}

test "a print still opens after r has gone against the stages that are done" with scenarios {
  on_machine(() => {
    first = open_with_sky_and_sun_done()
    press(first, make_sky_gray + "r", "11 coverings changed. 1 can't change")
    quit(first)
    press(open_print(), "", "Sea can't cover Sky, which is already printed.")
    expect saved_design().done == [0, 1]
  })
}

type Visit =
  | paint
  | paint_over
  | draw_stroke
  | drop_box
  | clear
  | flip_cover(InkPair)
  | recolor(inks.Ink)
  | cover_by_color(inks.Ink)
  | resize_block
  | change_ridge
  | record
  | take_back
  | undo
  | redo
  | write
  | write_to_failing_disk(Syncs)
  | reopen
  | reopen_with(Stored)

type InkPair = sky_over_sun | sun_over_sky | pine_over_sky
type Stored = nothing | other_text | cut_short
type Visits = List<Visit> where it.size <= 10

// Does what another program might to guides.html. `page` is the one to cut short.
fn put_guides(stored: Stored, page: Str) {
  io.remove("print/guides.html")
  match stored {
    :nothing => {}
    :other_text => write_file("print/guides.html", "their guides")
    :cut_short => write_file("print/guides.html", page.trim_suffix(">"))
  }
}

// The keys that go from Paint to this row of the table of inks, type `keys` there and come back.
fn on_inks(row: inks.Ink, keys: Str) -> Text {
  "\t{"k".repeat(8)}{"h".repeat(8)}{"j".repeat(row)}{keys}\t\t"
}

// A stroke counts before the pen is lifted, and a box that's dropped never does. So the key that
// ends either one leaves the warning as it was.
fn expect_same_warning(program: HostProcess, begin: Str, end: Str) {
  warned = warns_after(program, begin)

  // Any key takes an answer away.
  expect warns_after(program, end + "t") == warned
}

// Each visit begins and ends on the Paint screen, with nothing under way and the design saved.
fn make_visit(edit program: HostProcess, visit: Visit) {
  match visit {
    :paint => program.type_text("b9l  ")
    :paint_over => program.type_text("b2  ")
    :draw_stroke => expect_same_warning(program, begin: "d5 j", end: " ")
    :drop_box => expect_same_warning(program, begin: "b5 j", end: "u")
    :clear => program.type_text("xy")
    :flip_cover(:sky_over_sun) => program.type_text(on_inks(0, "l "))
    :flip_cover(:sun_over_sky) => program.type_text(on_inks(1, " "))
    :flip_cover(:pine_over_sky) => program.type_text(on_inks(5, " "))
    :recolor(ink) => program.type_text(on_inks(ink, "e\t\x15#808080\r"))
    :cover_by_color(ink) => program.type_text(on_inks(ink, "r"))
    :resize_block => program.type_text("\t\t+\t")
    :change_ridge => program.type_text("\t\t[\t")
    :record => program.type_text("\t\tcy\t")
    :take_back => program.type_text("\t\tCy\t")
    :undo => program.type_text("u")
    :redo => program.type_text("U")
    :write => program.type_text("g")
    :write_to_failing_disk(syncs) => {
      set_disk_fault(:error_after(syncs), optional: true)
      program.type_text("g")
    }
    :reopen | :reopen_with(_) => {
      quit(program)
      if visit is :reopen_with(stored) { put_guides(stored, saved_guides() else "") }
      program = open_print()
    }
  }

  wait(300ms)
  set_disk_fault(:ok)
}

// This goes by the two files alone. Guides that can't be read are old too.
fn folder_has_old_guides() -> Bool {
  current = guides_for(saved_design())
  io.exists("print/guides.html") and (current is none or saved_guides() != current)
}

test "the warning shows exactly when the folder's guides aren't the design's" (visits: Visits)
    with scenarios {
  set_time_limit(120s)
  on_machine(() => {
    var program = open_print()
    for visit in [Visit.write] + visits {
      make_visit(edit program, visit)

      // Any key takes an answer away.
      expect warns_after(program, "t") == folder_has_old_guides()
    }
  })
}

test "a stroke that can't change anything doesn't make the guides old" with scenarios {
  on_machine(() => {
    program = open_with_sky_and_sun_done()
    press(program, "g", "Wrote 5 guides")
    expect not warns_after(program, "9d hh") and warns_after(program, "lll")
  })
}

test "recording leaves the guides as they are, and is remembered" with scenarios {
  on_machine(() => {
    first = open_print()
    press(first, "g", "Wrote 5 guides")
    page = saved_guides()
    expect not warns_after(first, "\t\tcycy")
    expect screen(first).contains("Order  ✓Sky [✓Sun] Sea  Red  Navy")
    press(first, "g", "Wrote 5 guides")
    expect saved_guides() == page

    press(first, "c", "Is stage 3, Sea, cut and printed? y records it.")
    expect not warns_after(first, "q") and not screen(first).contains("Is stage")
    quit(first)
    expect saved_design().done == [0, 1]

    second = open_print()
    expect not warns_after(second, "\t\t") and screen(second).contains("stage 3 of 5")
    expect screen(second).contains("Order  ✓Sky  ✓Sun [Sea] Red  Navy")
    press(second, "cycycyc", "no stage is left")
    quit(second)
    expect saved_design().done == [0, 1, 3, 4, 7]
  })
}

test "an ink that can't cover a done one holds up g and c" with scenarios {
  on_machine(() => {
    program = open_print()
    press(program, "\t\tcycycy\tH3  ", "Sand can't cover Sea, which is already printed.")
    press(program, "g", "No guides were written")
    press(program, "\t\tc", "Nothing can be recorded, because there's no plan")
    press(program, "y\t\tjjlll ", "Order  ✓Sky  ✓Sun  ✓Sea  Sand  Red  Navy")
    expect saved_guides() is none
  })
}

// The squares of the first sheet that are raised, and those that are cut.
fn first_sheet() -> List<Text> {
  page = saved_guides() else panic("no guides")
  ["raised", "cut"].map(class => {
    path = page.cut_text("class=\"{class}\" d=").1 else panic("no such path")
    Text(path.cut('>').0)
  })
}

test "c refuses while the guides are old, and new ones fit what's done" with scenarios {
  on_machine(() => {
    program = open_print()
    press(program, "g", "Wrote 5 guides")
    before = first_sheet()
    expect warns_after(program, "\t\tcy\t9l  ") and screen(program).contains(old_guides_once_begun)
    press(program, "\t\tc", "the guides are out of date, and you may have cut from them.")
    expect warns_after(program, "y") and saved_design().done == [0]

    press(program, "g", "Wrote 6 guides")
    expect first_sheet() == before
    expect not warns_after(program, "cy") and saved_design().done == [0, 1]
  })
}

const cant_record = "Can't record it: the guides are out of date, and you may have cut from them."

test "c goes by guides that were put back while the print was open" with scenarios {
  on_machine(() => {
    program = open_print()
    press(program, "g", "Wrote 5 guides")
    io.copy_file("print/guides.html", "first.html")
    expect warns_after(program, "\tl ")
    press(program, "g", "Wrote 5 guides")
    io.copy_file("print/guides.html", "second.html")

    io.copy_file("first.html", "print/guides.html")
    press(program, "\tc", cant_record)
    expect warns_after(program, "y") and saved_design().done.is_empty()

    io.copy_file("second.html", "print/guides.html")
    press(program, "c", "Is stage 1, Sun, cut and printed? y records it.")
    expect not warns_after(program, "y") and saved_design().done == [1]
  })
}

type Swap = visit(Visit) | put_earlier(u8) | put(Stored) | put_unreadable
type Swaps = List<Swap> where it.size <= 6

test "c records exactly when the folder's guides aren't old, whoever last changed them" (
  swaps: Swaps,
) with scenarios {
  set_time_limit(120s)
  on_machine(() => {
    var program = open_print(), pages = List<Text>()
    for swap in [Swap.visit(:write), :visit(:paint)] + swaps {
      if swap is not :visit(_) { io.remove("print/guides.html") }
      match swap {
        :visit(visit) => make_visit(edit program, visit)
        :put_earlier(which) => write_file("print/guides.html", pages[which % pages.size])
        :put(stored) => put_guides(stored, pages[0])
        :put_unreadable => io.make_folders("print/guides.html")
      }

      wait(300ms)
      (design, is_old) = (saved_design(), folder_has_old_guides())
      if guides_for(design) is some(page) { pages.push_unique(page) }
      has_stage_left = plan.make(design) is :printable(steps) and steps.size > design.done.size
      expect warns_after(program, "\t\tcy") == is_old
      expect (saved_design().done != design.done) == (has_stage_left and not is_old)
      program.type_text("\t")
    }
  })
}
