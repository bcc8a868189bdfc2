# Notes

## Open questions
None.

## Rules that must always hold
1. Anything carved away stays gone in every later stage.
2. An ink is never scheduled over one it cannot cover. It must cover every earlier ink, and not
   just the one before it.
3. If the colors can be printed in some order that begins with the done stages, I get an order. If
   they can't, I'm told which inks are in each other's way.
4. A carving guide is the exact mirror image of what its stage will print.
5. After the last stage, the paper shows the picture that I painted.
6. Every ridge that's too thin is marked, and nothing else is.
7. What I paint is lost only when I drop it, undo it or agree to clear it, or else I'm told. Unless
   the program is killed, when it ends my design is in picture.json, or it's printed and I'm told.
8. Guides that don't match my design never pass for current ones, and current ones are never called
   old.
9. Until I take it back, a done stage never changes: not its place, its ink, its raised squares or
   its size, whatever I press, and after reopening too.
10. Every plan can be finished from the block that I've really cut, and ends with the picture that I
    painted.
11. `r` changes only coverings between the ink on the left and another ink.
12. One `u` puts back all that one `r` changed.
13. Nothing is recorded if the folder's guides were out of date when I pressed `c`.
14. At 80 by 24, I can tell which ink each sentence means, unless two inks' whole names look the same.

## Other rules
- A picture is 36 by 30 squares in up to nine inks, so that there's a key for each ink, and the
  block and the paper fit side by side on a standard terminal.
- A square is 2 to 5 mm on the block, 3 at first. The member sets the thinnest ridge, from 1 to 8 mm,
  4 at first.
- A guide is a page that a browser prints, one for each color, at the block's true size.
- A raised square is too thin unless it's part of a solid square patch that's at least as wide as
  the thinnest ridge. So specks and sharp tips count, and a neck between two solid patches doesn't,
  since both hold it. They're a warning, and never stop a guide.
- On the screen, thin ridges are marked in pink. If an ink on the shelf looks like that pink, the
  marks take another bright color, which the legend shows.
- On the screen, what's cut away is checkered in gray, or in tan or brown if the stage's ink is
  close to that gray.
- In a new print, each ink covers just those that are lighter. Changing an ink's color doesn't change
  what it covers. Every ink covers bare paper.
- On Inks, `r` sets the row and the column of the ink on the left, with or without a plan. In each
  pair the darker ink covers the lighter and not the reverse, and equally light inks cover each other.
  Lightness is the whole number from 0 to 255 that the order uses. Inks that aren't in the picture
  count too.
- `r` asks nothing, and says how many cells it changed. If they all follow the colors already, it says
  so, and leaves undo and redo as they were.
- `r` never says that a done ink can't cover one done before it. It counts those cells apart, as in
  "11 coverings changed. 1 can't change, because of the stages that are done." Like Space, it may
  leave a remaining ink unable to cover a done one, so that there's no plan.
- Inks that aren't in the picture get no stage, and are in nobody's way, unless they're done. A done
  ink keeps its stage when it's all painted over, and the next stage says that there's nothing to cut.
- Done stages come first, as recorded. Where several orders work for the rest, the one with the fewest
  thin squares over all its stages wins, and then the one that puts lighter inks first. That's chosen
  afresh after each change, and a new order makes the guides old.
- If a remaining ink can't cover a done one, there's no plan, and every screen names the earliest such
  done ink, and the lowest-numbered ink that can't cover it. That comes before any ring.
- An explanation names one shortest ring of inks. Once that's mended, another may show.
- The form for an ink refuses a blank name, or one that another ink has. Names have no limit.
- In a sentence that doesn't fit its row, the longest names are cut to one width, the greatest that
  fits. Lists, the order and the picture's title aren't sentences, and shorten names in their own ways.
- A ring's steps wrap, with whole names, if they and the advice all fit on the screen. Otherwise each
  step is fitted into one row.
- The design is saved in picture.json a quarter of a second after a change, and however the program
  is told to stop. If the last save fails, the file's text is printed instead, and the exit code is 1.
- Ctrl-C and other requests to stop are ignored during the last save, so only `kill -9` ends one
  that hangs.
- Choosing another tool, changing screen, `g`, Ctrl-Z and any request to stop all lift the pen first,
  as Space would. The stroke is one step of undo. Until the pen is lifted it isn't saved, and Esc or
  `u` drops it.
- An unfinished line, box, oval or polygon is a preview. While there's one, `g` writes nothing, and
  says so. Stopping drops it, says so on standard error, and doesn't change the exit code. It waits
  through Ctrl-Z.
- On the Paint screen, Esc, `u` or another tool drops an unfinished shape, with no word. On the
  others the shape waits and `u` undoes, and Esc only drops it straight after `g` has offered that.
- `x` asks before it clears a picture that isn't blank. `y` clears it, and `u` brings it back. Ctrl-C
  and signals stop the program, and keep it. Any other key, even `q` or Ctrl-Z, only closes the
  question. A stroke or a shape that's under way isn't cleared.
- Alt with a key is neither Esc nor that key, even for Ctrl-C and Ctrl-Z. It closes a question, and may
  edit a form's text. Otherwise it does nothing, and doesn't even take the last key's answer away.
- On Stages, `c` shows the first stage that isn't done and asks to record it, and `C` asks to take
  back the last done one. They're answered as `x` is, and either `y` empties the undo and redo history.
- `c` refuses if there's no plan, no stage is left or the guides are out of date, and gives the first
  of those reasons. A folder with no guides doesn't stop it. `C` only needs a done stage.
- The record only knows stages that are both cut and printed. Until the next one is recorded, the block
  counts as it was for the last done stage, so a change made meanwhile may not fit newer cuts.
- Once any stage is done, bare paper is fixed, and so is each done ink but the last. Their squares
  can't be painted over, and no other square can be given to them.
- A tool paints and previews just the squares that it can. It then says how many others it would have
  changed, counting each once. If stopping lifted the pen, that goes to standard error. If `g` did, it
  takes the place of the last row of keys, above `g`'s own answer.
- While any stage is done, `x`, a change of the block's size, and saying that a done ink can't cover
  one that was done before it change nothing, and say why.
- The order has a ✓ before each done stage. The guides don't, so recording never makes them old.
- A print opens with Stages at the first stage that isn't done, or at the last if all are.
- The undo history isn't saved. The done stages are, in picture.json, and older prints have none.
- A damaged picture.json is reported and left alone. Only one window can have a print open.
- A record that couldn't have happened is damage: an ink that's done twice, one that can't cover an
  ink done before it, or a done stage with nothing raised.
- If another program changes picture.json while the print is open, saving and `g` fail, and say so,
  until that file is moved away.
- If picture.json is missing when `g` writes guides or the program stops, the design is saved there
  again. If that fails, `g` writes no guides. A folder that's gone isn't made again.
- Stopping always reads picture.json. If it holds the design, nothing is written or said, unless a save
  has failed and the disk still can't sync the file. If it holds something that this window didn't put
  there, or can't be read, it's left alone, and that counts as a failed last save.
- guides.html only changes when `g` writes it. If symbolic links make it and picture.json one file, `g`
  writes no guides, and says why. A hard link doesn't stop it, since the picture isn't replaced.
- Every screen warns while guides.html differs from what `g` would write, or can't be read, or is
  there though the picture is blank or can't be printed. The warning gives way to a failed save, a
  question or a key's answer. The file is read at opening, after `g` tries to write it, and at each `c`
  on Stages, even one that refuses. Another program's change isn't noticed until then.
- A stroke makes the guides old while its pen is down. An unfinished shape doesn't.
- While any stage is done, the warning says that new guides will fit the stages that are done.
- Colors are sent even under NO_COLOR, since they are the picture.
