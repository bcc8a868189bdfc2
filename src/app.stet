// The state of the interface.
import unicode
import ./answer { Answer }
import ./color { Color }
import ./design { Design, Tally, Tin }
import ./easel { Easel, Tool }
import ./inks { Ink }
import ./kept_guides { GuidesFile, KeptGuides }
import ./picture
import ./progress { Change }
import ./work { Work }

pub table Screen | title: Str {
  paint          | "Paint"
  inks           | "Inks"
  stages         | "Stages"
}

// An ink that's being edited, as it's typed.
pub data TinForm { ink: Ink, name: Text, hex: Text, problem: Text = "" }

pub type Question = clear | record(Ink) | take_back(Ink)

// What a key needs from the disk. The view only asks for it, and the view's caller does it.
pub type Errand = save | write_guides | ask_to_record

pub data App {
  work: Work,
  guides: KeptGuides,
  screen: Screen = :paint,
  easel: Easel = Easel.new(),
  // Whether the painting screen marks the ridges that are too thin at any stage.
  marks_thin: Bool = false,
  // What the next key replies to.
  question: Question? = none,
  // The stage that the stages screen shows, or the last if the plan has fewer.
  stage: Size = 0,
  // The pair that's selected on the inks screen.
  top: Ink = 0,
  below: Ink = 0,
  form: TinForm? = none,
  // What the last key had to say. Only g, if the stroke that it lifts skips squares, has two.
  answers: List<Answer> = [],
  errand: Errand? = none,
  // Why the latest changes aren't saved yet, if that has failed.
  save_problem: Text = "",
}

pub fn App.new(take design: Design, take guides: GuidesFile = :missing) -> App {
  work = Work.new(design)
  App { guides: KeptGuides.new(guides, work), stage: work.design.done.size, work }
}

pub fn App.say(edit self, take text: Text) { @answers.push(:message(text)) }

// Compares the folder's guides with the design that g would draw, which has the pen's stroke in it.
pub fn App.compare_guides(edit self) {
  var design = copy @work.design
  if @easel.is_pen_down() and @easel.draft() is some(stroke) {
    design.edit_value((edit inked) => { _ = inked.draw(stroke, @easel.paint) })
  }

  @guides.compare_with(design, @work)
}

// Fixes a point at the cursor, and paints the shape if that finishes it.
pub fn App.mark(edit self) {
  shape = @easel.mark() else return
  paint = @easel.paint
  var skipped: Size = 0
  @work.change((edit design) => skipped = design.draw(shape, paint))
  if skipped > 0 { @answers.push(:skipped(skipped)) }
}

pub fn App.lift_pen(edit self) {
  claim not @easel.is_pen_down()

  if @easel.is_pen_down() { @mark() }
}

// Ctrl-Z stops the timer that saves, so this asks for a save now. A count of skipped squares stays
// on the screen for when the member comes back.
pub fn App.prepare_to_suspend(edit self) {
  @answers.retain(answer => answer is :skipped(_))
  @lift_pen()
  @errand = :save
}

// Stopping has answers of its own, as a key does, though there's no screen left to show them.
pub fn App.prepare_to_stop(edit self) {
  claim not @easel.is_pen_down()

  @answers.clear()
  @lift_pen()
  if @easel.is_drawing() { @say("An unfinished shape was left out.") }
}

// Sets the coverings of the ink on the left from its color, as one step of undo.
pub fn App.cover_by_color(edit self) {
  claim design.differs_only_around(old @top, old @work.design.value, @work.design.value)
  claim @work.design.value == old @work.design.value or @work.after_undo() == old @work.design.value

  ink = @top
  var tally = Tally {}
  @work.change((edit design) => tally = design.cover_by_color(ink))
  @answers.push(:covered_by_color(tally))
}

// Makes the change as one step of undo, or says why the done stages forbid it.
pub fn App.make_change(edit self, change: Change) {
  var is_allowed = false
  @work.change((edit design) => is_allowed = design.apply(change))
  if not is_allowed { @answers.push(:forbidden(change)) }
}

pub fn App.ask_to_clear(edit self) {
  if progress.forbids(@work.design.done, :clear) { return @answers.push(:forbidden(:clear)) }
  if @work.design.picture != picture.blank() { @question = :clear }
}

// `file` is guides.html as it is now, since another program may have changed it.
pub fn App.ask_to_record(edit self, take file: GuidesFile) {
  claim @guides.file == old file and @guides.design == @work.design
  claim if @guides.are_old { @question == old @question }

  @guides = KeptGuides.new(file, @work)
  if @work.plan.value is not :printable(_) {
    @say("Nothing can be recorded, because there's no plan for these colors.")
    return
  }

  ink = @work.next_ink() else {
    @say("Nothing can be recorded, because no stage is left.")
    return
  }

  if @guides.are_old {
    @say("Can't record it: the guides are out of date, and you may have cut from them.")
    return
  }

  (@stage, @question) = (@work.design.done.size, :record(ink))
}

pub fn App.ask_to_take_back(edit self) {
  if @work.design.done.last() is some(ink) {
    @question = :take_back(ink)
  } else {
    @say("There's nothing to take back, because no stage is done.")
  }
}

pub fn App.agree_to(edit self, question: Question) {
  match question {
    :clear => @make_change(:clear)
    :record(_) => @work.record()
    :take_back(_) => @work.take_back()
  }
}

pub fn App.pick_tool(edit self, tool: Tool) {
  if tool != @easel.tool { @lift_pen() }
  @easel.pick(tool)
}

pub fn App.switch_screen(edit self, by: Int) {
  @lift_pen()
  @screen = Screen.all[(Int(@screen) + by).floor_mod(Screen.all.size)]
}

// Keeps the edited ink and closes the form, or else says what's wrong.
pub fn App.submit_form(edit self) {
  edit form = @form else return
  form.problem.clear()
  (ink, name) = (form.ink, Text(unicode.trim(form.name)))
  if name.is_empty() { return form.problem.add("An ink needs a name.") }
  for other, tin in @work.design.shelf {
    if other != ink and unicode.name_key(tin.name) == unicode.name_key(name) {
      return form.problem.add("Another ink has that name.")
    }
  }

  color = Color.from_hex(form.hex.trim())
    else return form.problem.add("Write the color in hex, such as #1f3a5f.")

  @work.change((edit design) => design.shelf[ink] = Tin { name, color })
  @form = none
}
