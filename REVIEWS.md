# Reviews

## 2027-01-08, at fa122d0
I drove the built program on a terminal, and found one bug.

**What I tried**
- 200 random designs against a model written apart from the program, with tied colors, done stages,
  random sizes, and `r`, `u` and `U`. The coverings, `r`'s counts, the order, and each guide's raised,
  cut and thin squares all agreed. The 41 with no order got a true explanation, and no guides.
- picture.json empty, cut short, doubled, or with an impossible record. Each is refused and left alone.
  Also replacing, cutting short or deleting it while it's open (bug 1), renaming the folder, and a
  second window through a link. A picture.json that links out of its folder is refused, with a reason.
- Recording, taking back, `r` against done stages, and reopening. Closing the terminal or pressing
  Ctrl-Z with the pen down, held keys, pasting, and shrinking the window over a form.
- Names with markup, wide letters and shortcut keys in them, and a ring of nine inks.
- The hardest design, at 240 by 70: about 500 moves of the pen and 40 undos and redos took under 5 s.

I didn't print the guides from a real browser.

### Bug 1: a saved picture is lost with no word, if picture.json goes and nothing is changed afterward
**Input**
1. Open a new folder, and copy its picture.json aside.
2. Press `9`, Space, `L`, `J` and Space, for a Black box. Press Tab twice, and `c`, `y`, `c`, `y`, to
   record two stages. Wait a second.
3. Put the copy back over picture.json, and press `g`. It says "No guides were written: another
   program has changed picture.json".
4. Move picture.json away, as README.md advises, and press `g`. It says "Wrote 6 guides". Press `q`.

**The right answer:** the picture and its two done stages are saved, or else the member is told.
README.md says "Move it away, and your picture is saved in its place", and rule 7 in NOTES.md says that
what I paint is lost only when I drop, undo or clear it, "or else I'm told".

**What it did:** it exited with 0, printed nothing, and left only guides.html in the folder. Reopening
gives a new harbor. The box and the done stages are in no file that it can open.

The work is also lost if, after step 2, picture.json is deleted, replaced or cut short, and the member
just quits. Again the exit code is 0, and nothing is said or printed. With one more stroke after step
3, the program does report the trouble, and saves once the file is moved away.

### For the owner to decide
These follow the rules as they're written, but could hurt a member. I saw each one.

1. **Should a thin neck between two wide shapes be marked?** In a new folder, press `x`, `y` and `9`,
   and paint boxes from 19,16 to 21,18 and from 22,18 to 24,20. They're joined by one square's edge, which
   is 3 mm. Nothing is marked on the screen or the guide. Even with the thinnest ridge at 8 mm, Stages
   says "thinner than 8 mm: 0 squares", since every square is in some solid patch.
2. **Should there be a way to record a stage that was cut before the design changed?** Press `g`, cut
   and print Sky, and forget to record it. Let Sky cover Sun. `c` refuses, since the guides are old.
   Then `g` replaces them without asking, and `c` offers only "stage 1, Sun". The member has to put the
   design back, from memory if they've reopened it. README.md does advise recording first.
3. **Should "can't cover" give the inks' numbers?** Record Sky, Sun and Sea, and paint 14,16 in Sand.
   Name Sand "Caligo Safe Wash Relief Ochre", and Sea "Caligo Safe Wash Relief Blue". At 80 columns,
   Stages says "Caligo Safe Wash … can't cover Caligo Safe Wash …, which is already printed." It has no
   number or color for either, though most of the screen is empty. A wider window shows the names.

## 2027-01-08, a second look, at 33826f7
I drove the built program on a terminal, and looked where the review above didn't. I found one bug,
which takes an unlikely link. The code hasn't changed since that review, so its bug 1 is still open.

**What I tried**
- 120 random paintings with the line, box, oval, polygon and fill, with undo, redo and up to three
  done stages. Each saved picture agreed with a model in Python. Then 1,200 random keys on each, with
  pastes and resizing: nothing panicked, and every print reopened.
- Names with quotes, backslashes, control codes, emoji and invalid UTF-8, and one of a megabyte.
  picture.json with a byte-order mark, CRLF, an unknown or repeated field, or two inks of one name.
- The folder as `.` or `..`, with spaces, and inside another open print. Links at picture.json and
  guides.html (bug 2). `harbor/.` is refused as an invalid path, which does no harm.
- `kill -9` 40 times while painting and writing guides, a terminal that stops reading, and Ctrl-Z,
  `bg`, `fg` and `kill` from a shell, with a form open. After a save that failed for the file's size,
  the printed text opened as the same picture.
- Windows from 0 by 0 to 1,000 by 300. 10,000 strokes in one sitting took 11 s, and a pen stroke of
  5,000 moves took 4 s.

There's no browser here, so I didn't print the guides either. Nor did I try another user's files, or
another program writing at the very moment of a save.

### Bug 2: `g` writes over the picture if guides.html is a link to it
**Input**
1. Open a new folder, press `9`, Space, `L`, `J` and Space for a Black box, and quit.
2. In the folder, run `ln -s picture.json guides.html`.
3. Open the print, and press `g` and `q`.

**The right answer:** the picture is kept, or else the member is told (rule 7).

**What it did:** it said "Wrote 6 guides", and exited with 0. picture.json now holds the guides' page,
and reopening says that it's damaged. Few members would make that link. One that leads out of the
folder is refused, with a reason.

### For the owner to decide
I saw each of these. They're numbered on from the review above.

4. **Should Alt with a key count as Esc?** It does, and many Mac terminals send Option-Left and
   Option-Right that way. Paint a box, and press Tab, `e` and Alt-Backspace, to delete a word of the
   name. The form closes instead. Go on to type "Blue" and Enter: the `u` undoes the box, with no word,
   on a screen that doesn't show it. After `q` it's gone for good. Likewise, Alt-F with the pen down
   drops the stroke.
5. **Should choosing another ink lift the pen, as another tool does?** Press `9`, `d`, Space and `l` five
   times, and then `5` to go on in Red. The Black that's already drawn turns Red too. With `0` in place
   of `5`, and then `q`, six squares of bare paper are saved and no Black. README.md and NOTES.md don't
   mention it.
6. **Should `C` warn when `c` couldn't put the stage back?** Record Sky, and then let Sky cover Sun.
   Press `g`, and then `C` and `y`. The order now begins with Sun, `u` does nothing, and `c` refuses.
   After `g`, it offers only "stage 1, Sun". The member has to work out which change to reverse, as in
   question 2.
7. **Should `c` read guides.html again?** Press `g`, and copy guides.html aside. Let Sky cover Sun, press
   `g`, and put the copy back, as a synced folder might. No warning shows, as NOTES.md says. `c` and `y`
   then record Sun as stage 1, though the folder's first sheet is Sky's.
8. **Should Stages always name the ink to print?** Name Sun "Caligo Safe Wash Diarylide Yellow", and Sea
   "Caligo Safe Wash Phthalo Blue". At 80 columns, stage 3 ends "then print Caligo Safe W…", and only the
   order's digit and color say which. With such names, the explanation of a ring of six or more inks
   also loses its advice on what to do.
