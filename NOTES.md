# Notes

## Open questions
- **Is Ctrl-Z a request to stop?** For the pen, we assume so: it's lifted and the stroke is saved,
  since a suspended program may never be resumed. An unfinished shape waits.
- **Does something that's under way make the guides old?** A stroke does, since `g` would paint it.
  An unfinished shape doesn't, we assume. `g` writes nothing then, but the design hasn't changed, and
  current guides are never called old.
- **Should choosing another tool say that it dropped an unfinished shape?** It doesn't. We take that
  as the member dropping a preview.

## Rules that must always hold
1. Anything carved away stays gone in every later stage.
2. An ink is never scheduled over one it cannot cover. It must cover every earlier ink, and not
   just the one before it.
3. If the colors can be printed in some order, I get an order. If they can't, I'm told which inks
   are in each other's way.
4. A carving guide is the exact mirror image of what its stage will print.
5. After the last stage, the paper shows the picture that I painted.
6. Every ridge that's too thin is marked, and nothing else is.
7. What I paint is lost only when I drop it, undo it or agree to clear it, or else I'm told.
8. Guides that don't match my design never pass for current ones, and current ones are never called
   old.

## Other rules
- A picture is 36 by 30 squares in up to nine inks, so that there's a key for each ink, and the
  block and the paper fit side by side on a standard terminal.
- A square is 2 to 5 mm on the block, 3 at first. The member sets the thinnest ridge, from 1 to 8 mm,
  4 at first.
- A guide is a page that a browser prints, one for each color, at the block's true size.
- A raised square is too thin unless it's part of a solid square patch that's at least as wide as
  the thinnest ridge. So specks and sharp tips count. They're a warning, and never stop a guide.
- On the screen, thin ridges are marked in pink. If an ink on the shelf looks like that pink, the
  marks take another bright color, which the legend shows.
- On the screen, what's cut away is checkered in gray, or in tan or brown if the stage's ink is
  close to that gray.
- In a new print, each ink covers just those that are lighter. Changing an ink's color doesn't change
  what it covers. Every ink covers bare paper.
- Inks that aren't in the picture get no stage, and are in nobody's way.
- Where several orders work, the one with the fewest thin squares over all its stages wins, and then
  the one that puts lighter inks first. It's chosen afresh after each change, even once carving has
  begun, and a new order makes the guides old.
- An explanation names one shortest ring of inks. Once that's mended, another may show.
- The form for an ink refuses a blank name, or one that another ink has. Names have no limit.
- The design is saved in picture.json a quarter of a second after a change, and however the program
  is told to stop. If the last save fails, the file's text is printed instead, and the exit code is 1.
- Ctrl-C and other requests to stop are ignored during the last save, so only `kill -9` ends one
  that hangs.
- Choosing another tool, changing screen, `g` and any request to stop all lift the pen first, as
  Space would. The stroke is one step of undo. Until the pen is lifted it isn't saved, and Esc or `u`
  drops it.
- An unfinished line, box, oval or polygon is a preview. While there's one, `g` writes nothing, and
  says so. Stopping drops it, says so on standard error, and doesn't change the exit code.
- On the Paint screen, Esc, `u` or another tool drops an unfinished shape. On the others the shape
  waits and `u` undoes, and Esc only drops it straight after `g` has offered that.
- `x` asks before it clears a picture that isn't blank. `y` clears it, and `u` brings it back. Ctrl-C
  and signals stop the program, and keep it. Any other key, even `q` or Ctrl-Z, only closes the
  question. A stroke or a shape that's under way isn't cleared.
- The undo history isn't saved.
- A damaged picture.json is reported and left alone. Only one window can have a print open.
- If another program changes picture.json while the print is open, saving and `g` fail, and say so,
  until that file is moved away.
- guides.html only changes when `g` writes it.
- Every screen warns while guides.html differs from what `g` would write, or can't be read, or is
  there though the picture is blank or can't be printed. The warning gives way to a failed save, a
  question or a key's answer. The file is read at opening and after `g` tries to write it, so another
  program's change isn't noticed until then.
- Colors are sent even under NO_COLOR, since they are the picture.
