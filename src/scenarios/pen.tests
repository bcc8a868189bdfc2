// A stroke or a shape that's under way, and what lifts the pen.
import server/scenarios { holds, set_disk_fault, wait }
import ../design { Design }
import ../harbor
import ../painter { Key, Keys, Painter }
import ../picture
import ../sessions
import ../sketches { harbor_design, sketch }
import ./machine {
  Stop, escape, expect_to_be_printed, guides_for, harbor_with_stroke, on_machine, open_print,
  open_with_sky_and_sun_done, paint_a_square, press, question, quit, said_at_exit, saved_design,
  saved_guides, saved_picture, screen, start_a_box, start_a_stroke, stops, warns_after,
}

const finish_the_shape = "No guides were written. Finish the shape on Paint, or drop it with Esc."

const shape_left_out = "An unfinished shape was left out."

// ## Lifting the pen

test "a stroke whose pen is still down is saved at the end" with scenarios {
  (stop, exit_code) = each((Stop.key("q"), 0), (:key("\x03"), 130), (:signal(:hup), 129))
  on_machine(() => {
    program = open_print()
    press(program, start_a_stroke, "23,16 on")
    stop.send_to(program)
    expect program.wait_for_exit(10s) == exit_code and saved_design() == harbor_with_stroke()
    expect not program.terminal_output().contains("unfinished shape")
  })
}

test "g lifts the pen, and the stroke is one step of undo" with scenarios {
  on_machine(() => {
    program = open_print()
    press(program, start_a_stroke + "g", "Wrote 6 guides")
    expect holds(saved_guides(), "Stage 6 of 6: Black")
    expect screen(program).contains("Space puts the pen down.")
    expect warns_after(program, "u")
    quit(program)
    expect saved_picture() == harbor.sketch()
  })
}

test "another tool, another screen or Ctrl-Z lifts the pen" with scenarios {
  key = each("b", "\t", sessions.shift_tab, "\x1a")
  on_machine(() => {
    program = open_print()
    wait(1s)
    program.type_text(start_a_stroke + key)
    wait(1s)
    expect saved_design() == harbor_with_stroke()
  })
}

// ## An unfinished shape

test "an unfinished box holds up the guides, and is reported at the end" with scenarios {
  tabs = "\t".repeat(each(0..3))
  on_machine(() => {
    program = open_print()
    press(program, start_a_box + tabs + "g", finish_the_shape)
    expect saved_guides() is none
    quit(program)
    expect saved_picture() == harbor.sketch()
    expect said_at_exit(program).contains(shape_left_out)
  })
}

test "when g offers Esc, it drops the shape on any screen" with scenarios {
  (tool, tabs) = (each("n", "b", "o", "p"), "\t".repeat(each(0..3)))
  on_machine(() => {
    program = open_print()
    press(program, tool + " l" + tabs + "g", finish_the_shape)
    program.type_text(escape)
    wait(100ms)
    press(program, "g", "Wrote 5 guides")
  })
}

test "an unfinished shape is reported even if the last save fails" with scenarios {
  on_machine(() => {
    program = open_print()
    set_disk_fault(:full)
    program.type_text(paint_a_square + start_a_box + "q")
    expect_to_be_printed(program, Design.new(sketch(["4"])), "the disk is full")
    expect said_at_exit(program).contains(shape_left_out)
  })
}

// ## A stroke over squares that are fixed

// This leaves the pen down, in Sun, over two squares of Red, four of Sky and two of Sun.
const stroke_over_sky = "H2d Lll"

const four_skipped = "4 squares can't change, because of the stages that are done."

fn harbor_with_more_sun() -> Design {
  var design = harbor_design(done: [0, 1])
  for x in [13, 14] { design.picture.set(x, 15, 1) }
  design
}

test "when stopping lifts the pen, the squares that it skipped are told of at the end"
    with scenarios {
  ((stop, exit_code), is_lifted) = (each(stops), each(false, true))
  on_machine(() => {
    program = open_with_sky_and_sun_done()
    press(program, stroke_over_sky, "21,16 on")
    if is_lifted { press(program, " ", four_skipped) }
    stop.send_to(program)
    expect program.wait_for_exit(10s) == exit_code and saved_design() == harbor_with_more_sun()
    expect said_at_exit(program).contains(four_skipped) != is_lifted
  })
}

test "when g lifts the pen, both of their answers show" with scenarios {
  columns = each(80, 70)
  on_machine(() => {
    program = open_with_sky_and_sun_done()
    press(program, stroke_over_sky, "21,16 on")
    program.resize(columns, 24)
    press(program, "g", "Wrote 5 guides to print from a browser: print/guides.html")
    expect screen(program).contains(four_skipped)
  })
}

test "when Ctrl-Z lifts the pen, the squares that it skipped are told of afterward" with scenarios {
  on_machine(() => {
    program = open_with_sky_and_sun_done()
    program.type_text(stroke_over_sky + "\x1a")
    wait(1s)
    expect saved_design() == harbor_with_more_sun()
    program.signal(:cont)
    press(program, "", four_skipped)
  })
}

test "Ctrl-Z takes an earlier answer away, but leaves a count of skipped squares" with scenarios {
  on_machine(() => {
    program = open_with_sky_and_sun_done()
    press(program, stroke_over_sky + "g", "Wrote 5 guides")
    program.type_text("\x1a")
    wait(1s)
    program.signal(:cont)
    press(program, "", "q quit")
    expect screen(program).contains(four_skipped) and not screen(program).contains("Wrote")
  })
}

// ## Random keys

fn design_of(model: Painter) -> Design {
  Design { ..Design.new(model.picture()), done: model.done }
}

test "what looks painted reaches the guides and the saved picture, whatever the keys" (
  starts_with_pen: Bool,
  has_begun: Bool,
  keys: Keys,
  way: u8,
) with scenarios {
  set_time_limit(120s)
  (stop, exit_code) = stops[way % stops.size]
  on_machine(() => {
    program = if has_begun { open_with_sky_and_sun_done() } else { open_print() }
    var model = Painter.new(if has_begun { [0, 1] } else { [] }), written: Text? = none
    for key in [if starts_with_pen { Key.pen } else { :box }, :space] + keys {
      // On Inks, Space would change what covers what.
      if key is :space and not model.is_on_paint() { continue }
      program.type_text(key.typed)
      wait(100ms)
      wants_guides = key is :guides and model.asked is none
      model.press(key, written is not none and written != guides_for(design_of(model)))
      if wants_guides and not model.has_unfinished_box() {
        written = guides_for(design_of(model)) else written
      }

      expect saved_guides() == written
      expect screen(program).contains(finish_the_shape)
        == (wants_guides and model.has_unfinished_box())
      expect screen(program).contains(question) == (model.asked == :clear)
      expect screen(program).contains("y records it.") == (model.asked == :record)
      expect screen(program).contains("y takes it back.") == (model.asked == :take_back)
    }

    // The first q would only close the question.
    if model.asked is not none and stop is :key("q") { program.type_text("q") }
    stop.send_to(program)
    expect program.wait_for_exit(10s) == exit_code and saved_design() == design_of(model)
    expect program.terminal_output().contains(shape_left_out) == model.has_unfinished_box()
  })
}
