# Notes

## Open questions
- **Does an ink have to cover every earlier ink, or only the one just before it?** Every earlier
  one, we assume. The whole raised surface is inked each time, so all of them lie under it, and a
  thin layer in between may not hide what's below.
- **What does "prints a carving guide" mean?** We write a page for each color, at the block's true
  size, in a file that any browser can send to a printer.
- **How thin is too thin?** It depends on the linoleum and the hand, so the member sets it.

## Rules that must always hold
1. Anything carved away stays gone in every later stage.
2. An ink is never scheduled over one it cannot cover.
3. If the colors can be printed in some order, I get an order. If they can't, I'm told which inks
   are in each other's way.
4. A carving guide is the exact mirror image of what its stage will print.
5. After the last stage, the paper shows the picture that I painted.
6. Every ridge that's too thin is marked, and nothing else is.
7. My picture is never lost without my being told.
