// Carves one block and prints it, a color at a time.
import ./grid { Column, Grid, Row, mirrored, width }
import ./inks { Ink }
import ./picture { Paint, Picture }

// A square of the block. `just_cut` is carved for this stage, and `gone` was carved earlier.
pub type Surface = raised | just_cut | gone

// The block's face as the carver sees it, which is the mirror image of what it prints.
pub type Block = Grid<Surface>

// The block as it's inked, and the paper once that's been printed.
pub data Stage { ink: Ink, block: Block, paper: Picture }

// Cuts away the squares that are to stay this paint in the finished picture.
fn carve(block: Block, picture: Picture, finished: Paint) -> Block {
  Grid.filled_by((x, y) => {
    if block.at(x, y) is not :raised {
      :gone
    } else if picture.at(mirrored(x), y) == finished {
      :just_cut
    } else {
      :raised
    }
  })
}

fn press(block: Block, ink: Ink, paper: Picture) -> Picture {
  Grid.filled_by((x, y) => if block.at(mirrored(x), y) is :raised { ink } else { paper.at(x, y) })
}

// The first cut clears what stays bare paper, and each later one clears the color just printed.
pub fn print_in_order(painted: Picture, order: [Ink]) -> List<Stage> {
  claim result.size == order.size and every i in 0..order.size { result[i].ink == order[i] }

  // Anything carved away stays gone in every later stage.
  claim every later in 0..result.size {
    every earlier in 0..later { stays_gone(result[earlier].block, result[later].block) }
  }

  // Nothing is shown as already gone until a stage has asked for it to be cut.
  claim every i in 0..result.size { shows_its_cuts(result, i) }

  // Each stage puts its ink on the mirror image of what's raised, and nowhere else.
  claim every i in 0..result.size { prints_its_mirror_image(result, i) }

  // A square is raised until its own color has been printed, and bare paper never is.
  claim every i in 0..result.size { holds_what_remains(result[i].block, painted, order[..i]) }

  // No stage gets ink on what's to stay bare, or hides a color that's finished.
  claim every i in 0..result.size { shows_colors(result[i].paper, painted, order[..i + 1]) }

  // So once every color has been printed, the paper shows the picture.
  claim if result.last() is some(last) { shows_colors(last.paper, painted, order) }

  var stages = List<Stage>()
  var block: Block = Grid.filled_by((_, _) => :raised), paper = picture.blank()
  var finished: Paint = none
  for at, ink in order {
    invariant stages.size == at and every i in 0..at { stages[i].ink == order[i] }
    invariant if at == 0 {
      finished is none
        and every x: Column, y: Row { block.at(x, y) is :raised and paper.at(x, y) is none }
    } else {
      finished == order[at - 1] and block == stages[at - 1].block and paper == stages[at - 1].paper
    }

    invariant every later in 0..at {
      every earlier in 0..later { stays_gone(stages[earlier].block, stages[later].block) }
    }

    invariant every i in 0..at { shows_its_cuts(stages, i) }
    invariant every i in 0..at { prints_its_mirror_image(stages, i) }
    invariant every i in 0..at { holds_what_remains(stages[i].block, painted, order[..i]) }
    invariant every i in 0..at { shows_colors(stages[i].paper, painted, order[..i + 1]) }
    invariant shows_colors(paper, painted, order[..at])

    block = carve(block, painted, finished)
    paper = press(block, ink, paper)
    stages.push(Stage { ink, block, paper })
    finished = ink
  }

  stages
}

pub spec fn stays_gone(earlier: Block, later: Block) -> Bool {
  every x: Column, y: Row {
    if earlier.at(x, y) is not :raised { later.at(x, y) is :gone }
  }
}

pub spec fn shows_its_cuts(stages: [Stage], i: Int) -> Bool {
  every x: Column, y: Row {
    (stages[i].block.at(x, y) is :gone) == (i > 0 and stages[i - 1].block.at(x, y) is not :raised)
  }
}

pub spec fn prints_its_mirror_image(stages: [Stage], i: Int) -> Bool {
  every x: Column, y: Row {
    stages[i].paper.at(x, y)
      == if stages[i].block.at(width - 1 - x, y) is :raised {
        some(stages[i].ink)
      } else if i == 0 {
        none
      } else {
        stages[i - 1].paper.at(x, y)
      }
  }
}

pub spec fn holds_what_remains(block: Block, painted: Picture, printed: [Ink]) -> Bool {
  every x: Column, y: Row {
    (block.at(width - 1 - x, y) is :raised)
      == (painted.at(x, y) is some(ink) and not printed.has(ink))
  }
}

// Bare paper is still bare, and each of these inks shows wherever it was painted.
pub spec fn shows_colors(paper: Picture, painted: Picture, printed: [Ink]) -> Bool {
  every x: Column, y: Row {
    match painted.at(x, y) {
      none => paper.at(x, y) is none
      some(ink) => not printed.has(ink) or paper.at(x, y) == ink
    }
  }
}
