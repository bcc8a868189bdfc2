// The state of the interface.
import ./design { Design }
import ./easel { Easel }
import ./work { Work }

pub data App { work: Work, easel: Easel = Easel.new() }

pub fn App.new(take design: Design) -> App { App { work: Work.new(design) } }
