// The state of the interface.
import ./design { Design }
import ./easel { Easel }
import ./work { Work }

pub table Screen | title: Str {
  paint          | "Paint"
  stages         | "Stages"
}

pub data App {
  work: Work,
  screen: Screen = :paint,
  easel: Easel = Easel.new(),
  // Whether the painting screen marks the ridges that are too thin at any stage.
  marks_thin: Bool = false,
  // The stage that the stages screen shows.
  stage: Size = 0,
}

pub fn App.new(take design: Design) -> App { App { work: Work.new(design) } }

pub fn App.switch_screen(edit self, by: Int) {
  @screen = Screen.all[(Int(@screen) + by).floor_mod(Screen.all.size)]
}
