# Reviews

## 2027-01-08, at fa122d0
I drove the built program on a terminal, and found one bug.

**What I tried**
- 200 random designs against a model written apart from the program, with tied colors, done stages,
  random sizes, and `r`, `u` and `U`. The coverings, `r`'s counts, the order, and each guide's raised,
  cut and thin squares all agreed. The 41 with no order got a true explanation, and no guides.
- picture.json empty, cut short, doubled, or with an impossible record. Each is refused and left alone.
  Also replacing, cutting short or deleting it while it's open (bug 1), renaming the folder, and a
  second window through a link. A picture.json that links out of its folder is refused, with a reason.
- Recording, taking back, `r` against done stages, and reopening. Closing the terminal or pressing
  Ctrl-Z with the pen down, held keys, pasting, and shrinking the window over a form.
- Names with markup, wide letters and shortcut keys in them, and a ring of nine inks.
- The hardest design, at 240 by 70: about 500 moves of the pen and 40 undos and redos took under 5 s.

I didn't print the guides from a real browser.

### Bug 1: a saved picture is lost with no word, if picture.json goes and nothing is changed afterward
**Input**
1. Open a new folder, and copy its picture.json aside.
2. Press `9`, Space, `L`, `J` and Space, for a Black box. Press Tab twice, and `c`, `y`, `c`, `y`, to
   record two stages. Wait a second.
3. Put the copy back over picture.json, and press `g`. It says "No guides were written: another
   program has changed picture.json".
4. Move picture.json away, as README.md advises, and press `g`. It says "Wrote 6 guides". Press `q`.

**The right answer:** the picture and its two done stages are saved, or else the member is told.
README.md says "Move it away, and your picture is saved in its place", and rule 7 in NOTES.md says that
what I paint is lost only when I drop, undo or clear it, "or else I'm told".

**What it did:** it exited with 0, printed nothing, and left only guides.html in the folder. Reopening
gives a new harbor. The box and the done stages are in no file that it can open.

The work is also lost if, after step 2, picture.json is deleted, replaced or cut short, and the member
just quits. Again the exit code is 0, and nothing is said or printed. With one more stroke after step
3, the program does report the trouble, and saves once the file is moved away.

### For the owner to decide
These follow the rules as they're written, but could hurt a member. I saw each one.

1. **Should a thin neck between two wide shapes be marked?** In a new folder, press `x`, `y` and `9`,
   and paint boxes from 19,16 to 21,18 and from 22,18 to 24,20. They're joined by one square's edge, which
   is 3 mm. Nothing is marked on the screen or the guide. Even with the thinnest ridge at 8 mm, Stages
   says "thinner than 8 mm: 0 squares", since every square is in some solid patch.
2. **Should there be a way to record a stage that was cut before the design changed?** Press `g`, cut
   and print Sky, and forget to record it. Let Sky cover Sun. `c` refuses, since the guides are old.
   Then `g` replaces them without asking, and `c` offers only "stage 1, Sun". The member has to put the
   design back, from memory if they've reopened it. README.md does advise recording first.
3. **Should "can't cover" give the inks' numbers?** Record Sky, Sun and Sea, and paint 14,16 in Sand.
   Name Sand "Caligo Safe Wash Relief Ochre", and Sea "Caligo Safe Wash Relief Blue". At 80 columns,
   Stages says "Caligo Safe Wash … can't cover Caligo Safe Wash …, which is already printed." It has no
   number or color for either, though most of the screen is empty. A wider window shows the names.
