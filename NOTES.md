# Notes

## Open questions
None.

## Rules that must always hold
1. Anything carved away stays gone in every later stage.
2. An ink is never scheduled over one it cannot cover. It must cover every earlier ink, and not
   just the one before it.
3. If the colors can be printed in some order that begins with the done stages, I get an order. If
   they can't, I'm told which inks are in each other's way.
4. A carving guide is the exact mirror image of what its stage will print.
5. Every plan can be finished from the block that I've really cut, and after its last stage the paper
   shows the picture that I painted.
6. Every ridge that's too thin is marked, and nothing else is.
7. What I paint is lost only when I drop it, undo it or agree to clear it, or else I'm told. Unless
   the program is killed, when it ends my design is in picture.json, or it's printed and I'm told.
8. Guides that don't match my design never pass for current ones, and current ones are never called
   old. Nothing is recorded if the folder's guides were out of date when I pressed `c`.
9. Until I take it back, a done stage never changes: not its place, its ink, its raised squares or
   its size, whatever I press, and after reopening too.
10. `r` changes only coverings between the ink on the left and another ink, and one `u` puts them all
    back.
11. At 80 by 24, I can tell which ink each sentence means, unless two inks' whole names look the same.

## Other rules
These are the ones that neither SPEC.md nor README.md gives.

### The plan
- A square is 2 to 5 mm on the block, 3 at first. The thinnest ridge is 1 to 8 mm, 4 at first. Thin
  ridges are a warning, and never stop a guide.
- In a new print, each ink covers just those that are lighter. Every ink covers bare paper. Lightness
  is a whole number from 0 to 255.
- An ink that isn't in the picture is in nobody's way, unless it's done. A done ink keeps its stage
  when it's all painted over, and the next stage says that there's nothing to cut.
- Where several orders work for the inks that aren't done, the one with the fewest thin squares over
  all its stages wins, and then the one that puts lighter inks first.
- If a remaining ink can't cover a done one, every screen names the earliest such done ink, and the
  lowest-numbered ink that can't cover it. Otherwise, with no plan, Stages names one shortest ring of
  inks that are in each other's way. Once that's mended, another may show.

### Painting and inks
- Ctrl-Z and every request to stop lift the pen too, as Space would. A stroke is one step of undo, and
  isn't saved until the pen is lifted.
- On Paint, Esc or `u` drops a stroke or an unfinished shape with no word, and another tool drops the
  shape. A shape waits through Ctrl-Z and on the other screens, where `u` undoes, and Esc only drops it
  straight after `g` has offered that. Stopping tells of it on standard error, with the usual exit code.
- A tool previews just the squares that it can paint. Its count of the others has each square that it
  would have changed, once. The count goes to standard error if stopping lifted the pen, and takes the
  place of the last row of keys if `g` did.
- `r` asks nothing, works with or without a plan, and counts inks that aren't in the picture too. It
  says how many cells it changed. If they all follow the colors already, it says so, and leaves undo and
  redo as they were. Like Space, it may leave a remaining ink unable to cover a done one.
- An ink's form refuses a blank name.

### Questions and answers
- Only `y` agrees to the question of `x`, `c` or `C`. Ctrl-C and signals stop the program without
  agreeing. Any other key, even `q` or Ctrl-Z, only closes the question.
- `x` doesn't ask about a blank picture, and doesn't clear a stroke or a shape that's under way. `u`
  brings back what it cleared.
- `c` shows the stage that it asks about. It refuses if there's no plan, no stage is left or the guides
  are out of date, and gives the first of those reasons. A folder with no guides doesn't stop it. `C`
  only needs a done stage. Either `y` empties the redo history too.
- A key that the done stages forbid changes nothing, and says why.
- The next key takes an answer away, except that Ctrl-Z leaves a count of skipped squares, and Alt with
  a key leaves any answer. With Alt, Ctrl-C doesn't stop the program and Ctrl-Z doesn't suspend it.

### Saving
- The design and its done stages are saved a quarter of a second after a change, and at Ctrl-Z. The
  undo history isn't. A print opens with Stages at the first stage that isn't done, or else the last.
- Only one window can have a print open. A damaged picture.json is reported and left alone. A file
  with no done stages is sound, but one with an ink that's done twice, an ink that can't cover one done
  before it, or a done stage with nothing raised is damaged.
- However the program stops, it reads picture.json. If that holds the design, nothing is written or
  said, unless a save has failed and the disk still can't sync the file. If it can't be read, or holds
  what this window didn't put there, such as an older backup, it's left alone and the last save fails.
  A failed last save exits with 1. Requests to stop are ignored during it, so only `kill -9` ends one
  that hangs.
- `g` writes no guides if another program has changed picture.json, or if that's missing and can't be
  saved again. A folder that's gone isn't made again.

### The guides
- guides.html only changes when `g` writes it. If symbolic links make it and picture.json one file, `g`
  writes no guides, and says why. A hard link doesn't stop it, since the picture isn't replaced.
- The guides are old if guides.html differs from what `g` would write, or can't be read, or is there
  though the picture is blank or can't be printed. A stroke counts while its pen is down, and an
  unfinished shape doesn't. The guides have no ✓, so recording never makes them old.
- guides.html is read at opening, after `g` tries to write it, and at each `c` on Stages, even one that
  refuses. Another program's change isn't noticed until then.
- The warning gives way to a failed save, a question or a key's answer. While any stage is done, it says
  that new guides will fit the stages that are done.

### The screen
- Colors are sent even under NO_COLOR, since they are the picture.
- If an ink on the shelf looks like the pink of thin ridges, the marks take another bright color, which
  the legend shows. What's cut away is checkered in gray, or in tan or brown if the stage's ink is close
  to that gray.
- In a sentence that doesn't fit its row, the longest names are cut to one width, the greatest that
  fits. A ring's steps wrap with whole names instead, if they and the advice all fit on the screen.
  Lists, the order and the picture's title shorten names in their own ways.
