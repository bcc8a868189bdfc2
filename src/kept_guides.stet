// The guides that are in the folder, and whether they're out of date.
import ./design { Design }
import ./guides
import ./plan
import ./work { Work }

pub type GuidesFile = missing | unreadable | page(Frozen<List<u8>>)

// The answer is kept with the design that it's about, since it's too slow to find for each frame.
pub type KeptGuides {
  pub readonly file: GuidesFile,
  pub readonly design: Frozen<Design>,
  pub readonly are_old: Bool,
}
  claim if @file is :missing { not @are_old }

  // Nothing passes for current but the very page that g would write.
  claim if @file is not :missing and not @are_old {
    @file is :page(page)
      and plan.make(@design.value) is :printable(steps)
      and not steps.is_empty()
      and page.value == guides.document(@design.value, steps).text().bytes
  }

pub fn KeptGuides.new(take file: GuidesFile, work: Work) -> KeptGuides {
  KeptGuides { are_old: is_out_of_date(file, work.design, work), file, design: work.design }
}

// `design` is the work's own, or that with a stroke that's under way.
pub fn KeptGuides.compare_with(edit self, design: Frozen<Design>, work: Work) {
  claim @design == design and @file == old @file

  if design == @design { return }
  (@are_old, @design) = (is_out_of_date(@file, design, work), design)
}

fn is_out_of_date(file: GuidesFile, design: Frozen<Design>, work: Work) -> Bool {
  :page(page) = file else return file is :unreadable

  // Planning can take 40 ms, so this spares it at nearly every move of the pen.
  if not guides.has_picture(page.value, design.value) { return true }
  planned = if design == work.design { work.plan } else { Frozen.of(plan.make(design.value)) }
  :printable(steps) = planned.value else return true
  steps.is_empty() or page.value != guides.document(design.value, steps).text().bytes
}
