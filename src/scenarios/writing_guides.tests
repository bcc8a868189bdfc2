// What g writes, and when it refuses.
import file_details
import io
import system
import server/scenarios { set_disk_fault, wait, write_file }
import ../design
import ../design_file
import ../folder
import ../harbor
import ../sketches { harbor_design }
import ./machine {
  guide_count, guides_for, harbor_with_box, on_machine, open_print, paint_a_square, paint_the_box,
  press, quit, saved_guides, screen,
}

test "g writes a guide for every color, in place of the old ones" with scenarios {
  on_machine(() => {
    program = open_print()
    press(program, "g", "Wrote 5 guides to print from a browser: print/guides.html")
    expect guide_count() == 5
    expect saved_guides() == guides_for(harbor_design())

    press(program, paint_a_square, "Order  Red")
    expect not screen(program).contains("Wrote")
    press(program, "g", "Wrote 1 guide ")
    expect guide_count() == 1
    quit(program)
  })
}

test "g says why it wrote nothing" with scenarios {
  on_machine(() => {
    program = open_print()
    wait(1s)
    set_disk_fault(:full)
    press(program, "g", "the disk is full")
    set_disk_fault(:ok)
    press(program, "xyg", "because the picture is blank")
    press(program, "u\tj g", "because these colors can't be printed")
    expect saved_guides() is none
    quit(program)
  })
}

test "a window that's too small still says that the guides weren't written" with scenarios {
  on_machine(() => {
    program = open_print()
    press(program, "g", "Wrote 5 guides")
    press(program, paint_a_square, "Order  Red")
    set_disk_fault(:full)
    program.resize(70, 24)
    press(program, "g", "No guides were written")
  })
}

// ## Links between the files

const would_replace = "No guides were written: a link makes guides.html and picture.json one file"

test "g doesn't write over the picture through a link, whichever way it points" with scenarios {
  is_reversed = each(false, true)
  on_machine(() => {
    first = open_print()
    paint_the_box(first)
    quit(first)
    if is_reversed {
      io.rename("print/picture.json", "print/guides.html")
      file_details.make_symlink("guides.html", "print/picture.json")
    } else {
      file_details.make_symlink("picture.json", "print/guides.html")
    }

    second = open_print()
    press(second, "g", would_replace)
    quit(second)
    press(open_print(), "", "Order  Sky  Sun  Sea  Red  Navy  Black")
    expect folder.load("print") == harbor_with_box()
  })
}

// Saving gives the name a new file, and leaves the old one to its other names.
test "a hard link to the picture doesn't stop g" with scenarios {
  on_machine(() => {
    program = open_print()
    paint_the_box(program)
    file_details.make_hard_link("print/picture.json", "print/guides.html")
    press(program, "g", "Wrote 6 guides")
    expect folder.load("print") == harbor_with_box() and guide_count() == 6
  })
}

const linked_names = ["picture.json", "guides.html", "other"]

// `targets` says which name each one links to, or gives its own if it's no link. A loop has no end.
fn end_of_links(targets: [Int], from: Int) -> Int? {
  end = targets[targets[from]]
  if targets[end] == end { end } else { none }
}

test "however the names are linked, g keeps the picture, and writes any guides that it can"
    with scenarios {
  set_time_limit(120s)
  targets = [each(0..3), each(0..3), each(0..3)]
  (is_deleted, ignores_case) = (each(false, true), each(false, true))
  picture_at = end_of_links(targets, 0) else return
  guides_at = end_of_links(targets, 1)
  on_machine(() => {
    scenarios.main_host().edit_disk(disk => { disk.ignores_case = ignores_case })
    write_file("print/{linked_names[picture_at]}", design_file.encode(harbor_with_box()))
    for at, target in targets {
      name = if ignores_case {
        linked_names[target].upper_ascii()
      } else {
        Text(linked_names[target])
      }

      if target != at {
        file_details.make_symlink(
          system.any_path(name),
          system.any_path("print/{linked_names[at]}"),
        )
      }
    }

    program = open_print()
    if is_deleted { io.remove("print/{linked_names[picture_at]}") }
    press(
      program,
      "g",
      if guides_at == picture_at {
        would_replace
      } else if guides_at is none {
        "No guides were written"
      } else {
        "Wrote 6 guides"
      },
    )
    expect folder.load("print") == harbor_with_box()
    quit(program)
  })
}
