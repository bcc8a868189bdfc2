// The warning that the folder's guides are out of date, and how c goes by them.
import io
import server/scenarios { HostProcess, set_disk_fault, wait, write_file }
import ../harbor
import ../inks
import ../plan
import ./machine {
  Syncs, guide_count, guides_for, old_guides_once_begun, on_machine, open_print,
  open_with_sky_and_sun_done, press, quit, right, saved_design, saved_guides, saved_picture, screen,
  warns_after,
}

// ## The warning

test "a change of order makes the guides old on every screen, until it's undone" with scenarios {
  on_machine(() => {
    program = open_print()
    expect not warns_after(program, "") and not warns_after(program, "g\t")
    expect warns_after(program, right + " ")
    expect screen(program).contains("Order  Sun  Sky  Sea  Red  Navy")
    for _ in 0..3 { expect warns_after(program, "\t") }

    expect not warns_after(program, "u")
  })
}

test "old guides are still old after reopening, and new ones are still new" with scenarios {
  on_machine(() => {
    first = open_print()
    expect warns_after(first, "g\t\t+")
    quit(first)

    second = open_print()
    expect warns_after(second, "") and not warns_after(second, "g" + right)
    quit(second)
    expect not warns_after(open_print(), "")
  })
}

test "an ink that isn't used doesn't make the guides old, but a blank picture does" with scenarios {
  on_machine(() => {
    program = open_print()
    expect not warns_after(program, "g\tjjjjj ")
    expect screen(program).contains("Pine can't cover Sky.")
    expect warns_after(program, "\t\txy") and screen(program).contains("The picture is blank.")
    expect not warns_after(program, "u")
    quit(program)
    expect saved_picture() == harbor.sketch()
  })
}

test "a stroke that can't change anything doesn't make the guides old" with scenarios {
  on_machine(() => {
    program = open_with_sky_and_sun_done()
    press(program, "g", "Wrote 5 guides")
    expect not warns_after(program, "9d hh") and warns_after(program, "lll")
  })
}

test "guides that can't be read are old, and the print still opens" with scenarios {
  name = each("guides.html", "guides.html/inside")
  on_machine(() => {
    write_file("print/{name}", [0xff, 0xfe])
    program = open_print()
    expect warns_after(program, "")
    quit(program)
  })
}

// A write can fail at its last sync, when the new file has already replaced the old one.
test "after a g that fails, the warning goes by the guides that are left" with scenarios {
  (syncs, is_replaced) = each((0, false), (1, true))
  on_machine(() => {
    program = open_print()
    expect warns_after(program, "g9  ")
    wait(1s)
    set_disk_fault(:error_after(syncs))
    press(program, "g", "No guides were written")
    set_disk_fault(:ok)
    expect guide_count() == if is_replaced { 6 } else { 5 }
    expect warns_after(program, right) != is_replaced and warns_after(program, "u") == is_replaced
  })
}

// ## Recording a stage

// The squares of the first sheet that are raised, and those that are cut.
fn first_sheet() -> List<Text> {
  page = saved_guides() else panic("no guides")
  ["raised", "cut"].map(class => {
    path = page.cut_text("class=\"{class}\" d=").1 else panic("no such path")
    Text(path.cut('>').0)
  })
}

test "c refuses while the guides are old, and new ones fit what's done" with scenarios {
  on_machine(() => {
    program = open_print()
    press(program, "g", "Wrote 5 guides")
    before = first_sheet()
    expect warns_after(program, "\t\tcy\t9l  ") and screen(program).contains(old_guides_once_begun)
    press(program, "\t\tc", "the guides are out of date, and you may have cut from them.")
    expect warns_after(program, "y") and saved_design().done == [0]

    press(program, "g", "Wrote 6 guides")
    expect first_sheet() == before
    expect not warns_after(program, "cy") and saved_design().done == [0, 1]
  })
}

const cant_record = "Can't record it: the guides are out of date, and you may have cut from them."

test "c goes by guides that were put back while the print was open" with scenarios {
  on_machine(() => {
    program = open_print()
    press(program, "g", "Wrote 5 guides")
    io.copy_file("print/guides.html", "first.html")
    expect warns_after(program, "\tl ")
    press(program, "g", "Wrote 5 guides")
    io.copy_file("print/guides.html", "second.html")

    io.copy_file("first.html", "print/guides.html")
    press(program, "\tc", cant_record)
    expect warns_after(program, "y") and saved_design().done.is_empty()

    io.copy_file("second.html", "print/guides.html")
    press(program, "c", "Is stage 1, Sun, cut and printed? y records it.")
    expect not warns_after(program, "y") and saved_design().done == [1]
  })
}

// ## Random visits

type Visit =
  | paint
  | paint_over
  | draw_stroke
  | drop_box
  | clear
  | flip_cover(InkPair)
  | recolor(inks.Ink)
  | cover_by_color(inks.Ink)
  | resize_block
  | change_ridge
  | record
  | take_back
  | undo
  | redo
  | write
  | write_to_failing_disk(Syncs)
  | reopen
  | reopen_with(Stored)

type InkPair = sky_over_sun | sun_over_sky | pine_over_sky

type Stored = nothing | other_text | cut_short

type Visits = List<Visit> where it.size <= 10

// Does what another program might to guides.html. `page` is the one to cut short.
fn put_guides(stored: Stored, page: Str) {
  io.remove("print/guides.html")
  match stored {
    :nothing => {}
    :other_text => write_file("print/guides.html", "their guides")
    :cut_short => write_file("print/guides.html", page.trim_suffix(">"))
  }
}

// The keys that go from Paint to this row of the table of inks, type `keys` there and come back.
fn on_inks(row: inks.Ink, keys: Str) -> Text {
  "\t{"k".repeat(8)}{"h".repeat(8)}{"j".repeat(row)}{keys}\t\t"
}

// A stroke counts before the pen is lifted, and a box that's dropped never does. So the key that
// ends either one leaves the warning as it was.
fn expect_same_warning(program: HostProcess, begin: Str, end: Str) {
  warned = warns_after(program, begin)

  // Any key takes an answer away.
  expect warns_after(program, end + "t") == warned
}

// Each visit begins and ends on the Paint screen, with nothing under way and the design saved.
fn make_visit(edit program: HostProcess, visit: Visit) {
  match visit {
    :paint => program.type_text("b9l  ")
    :paint_over => program.type_text("b2  ")
    :draw_stroke => expect_same_warning(program, begin: "d5 j", end: " ")
    :drop_box => expect_same_warning(program, begin: "b5 j", end: "u")
    :clear => program.type_text("xy")
    :flip_cover(:sky_over_sun) => program.type_text(on_inks(0, "l "))
    :flip_cover(:sun_over_sky) => program.type_text(on_inks(1, " "))
    :flip_cover(:pine_over_sky) => program.type_text(on_inks(5, " "))
    :recolor(ink) => program.type_text(on_inks(ink, "e\t\x15#808080\r"))
    :cover_by_color(ink) => program.type_text(on_inks(ink, "r"))
    :resize_block => program.type_text("\t\t+\t")
    :change_ridge => program.type_text("\t\t[\t")
    :record => program.type_text("\t\tcy\t")
    :take_back => program.type_text("\t\tCy\t")
    :undo => program.type_text("u")
    :redo => program.type_text("U")
    :write => program.type_text("g")
    :write_to_failing_disk(syncs) => {
      set_disk_fault(:error_after(syncs), optional: true)
      program.type_text("g")
    }
    :reopen | :reopen_with(_) => {
      quit(program)
      if visit is :reopen_with(stored) { put_guides(stored, saved_guides() else "") }
      program = open_print()
    }
  }

  wait(300ms)
  set_disk_fault(:ok)
}

// This goes by the two files alone. Guides that can't be read are old too.
fn folder_has_old_guides() -> Bool {
  current = guides_for(saved_design())
  io.exists("print/guides.html") and (current is none or saved_guides() != current)
}

test "the warning shows exactly when the folder's guides aren't the design's" (visits: Visits)
    with scenarios {
  set_time_limit(120s)
  on_machine(() => {
    var program = open_print()
    for visit in [Visit.write] + visits {
      make_visit(edit program, visit)

      // Any key takes an answer away.
      expect warns_after(program, "t") == folder_has_old_guides()
    }
  })
}

type Swap = visit(Visit) | put_earlier(u8) | put(Stored) | put_unreadable

type Swaps = List<Swap> where it.size <= 6

test "c records exactly when the folder's guides aren't old, whoever last changed them" (
  swaps: Swaps,
) with scenarios {
  set_time_limit(120s)
  on_machine(() => {
    var program = open_print(), pages = List<Text>()
    for swap in [Swap.visit(:write), :visit(:paint)] + swaps {
      if swap is not :visit(_) { io.remove("print/guides.html") }
      match swap {
        :visit(visit) => make_visit(edit program, visit)
        :put_earlier(which) => write_file("print/guides.html", pages[which % pages.size])
        :put(stored) => put_guides(stored, pages[0])
        :put_unreadable => io.make_folders("print/guides.html")
      }

      wait(300ms)
      (design, is_old) = (saved_design(), folder_has_old_guides())
      if guides_for(design) is some(page) { pages.push_unique(page) }
      has_stage_left = plan.make(design) is :printable(steps) and steps.size > design.done.size
      expect warns_after(program, "\t\tcy") == is_old
      expect (saved_design().done != design.done) == (has_stage_left and not is_old)
      program.type_text("\t")
    }
  })
}
