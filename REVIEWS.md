# Reviews

## 2027-01-08, at 40532c1

One bug, in editing a path. No wrong pause or cycle was found.

### What was tried
All of it was on the built program, through a terminal.
- 800 random junctions (16,800 pairs of paths) against a separate model of the geometry, with tight turns, shared and reversed paths, slanted stop lines and the sheet's edge. No conflict was missed, and no pause was short. The 15 figures above the model's were at real meeting points that its samples had missed.
- 1,500 random sets of stages, times, marks and set lengths against a separate model of the cycle. cycle.csv and the stages' figures in review.html agreed every time.
- Runs of 500 random keys, each reopened and exported. Odd numbers and names, the largest figures, and a terminal that's shrunk to one cell.
- A junction.json that's cut short, empty, doubled or linked, two copies on one folder, signals and a closed terminal.

### Bugs
**1. After a stop line is moved back, its paths can't be bent in the stretch that they gained.**
- Input: README.md's first junction, up to and including Tab `m` `HH` Enter, so that C1 runs from x = -10 to 20. Then `g` `-5` Tab `2.5` Enter, which is on C1 and 5 m past S1, and `i` `k`.
- Right answer: C1 bends there, and still starts at S1. Help says that `i` adds "a bend at the cursor", and the spec has her both bend paths and move stop lines. The same keys work at x = 5, and at x = -5 if S1 was drawn at -10 in the first place.
- What it did: `k`, `j`, `K` and `J` are each refused with "C1 has to cross its stop line, S1."
- Enter then says "Moved C1", and saves a path that doubles back on itself unseen, through x = 0, -5 and 20. From then on, dragging C1's far end up or down (`g` `20` Tab `2.5` Enter, Enter, `k`) is refused with the same message, though it worked before. The pauses stay right.
- The crossroads refuses the bend too, with S1 moved to x = -26 and `i` `k` at (-21, -2).

### For the owner to decide
Each was seen, and none breaks a written rule.
- **A movement gets no pause from one that yields to it and is already green.** In the first junction, mark C1 to yield to P1, with the stages C1, then C1 and P1, then none. C1 is green from 0 to 20 and P1 from 10, so pedestrians step out into moving traffic. Nothing warns of it.
- **A set length that's too short is easy to miss later.** Set the crossroads to 30 s, quit, open it and press `o`. Neither the opening screen nor the export's notice mentions it, and cycle.csv just says 40. The cycle screen and review.html do warn.
- **Redo takes a movement out of a stage without saying so.** Move P1 onto C1 while they share a stage, and the screen says that P1 is out. After `u` and `r` it's out again, and the screen says only "Redone."
- **An export writes through a link.** With cycle.csv a link to junction.json, `o` names only cycle.csv, and `o` again replaces the junction with the table. With no edit in that run, quitting exits with 0, and the junction is gone. It takes a link that's made by hand.
- **A stop line that's moved to a U-turn's exit drops the path's earlier conflicts.** The side panel shows "4 s → none", but there's no warning.
- **There's no amber or minimum green.** With both of the first junction's stages at 1 s, the 10 m crosswalk gets 1 s of green, with no warning.
- **Many warnings at once are cut off.** With names of 28 letters and 8 stages, an edit that took 16 members out filled 80 by 24. The last of them, and the warning about the set length, weren't shown.

## 2027-01-08, a second look, at 41d2ae3

One bug, on the stages screen at 80 by 24. No wrong pause or cycle, lost work or panic was found. The code is as it was, so the bug above is still open.

### What was tried
All of it was on the built program, through a terminal, and where the review above didn't look.
- The screens against the exports, for 25 random plans of the crossroads with up to 12 stages. Every pause on screen 2 and in drawing.svg matched pauses.csv. The arrows reached every green of cycle.csv on screen 4, and review.html's bars had the right lengths.
- 139 random junctions drawn on a grid, so that many edges just touch. Each was mirrored, turned and moved to the sheet's corner, with its movements reordered and its crosswalks reversed. The table never changed. Eleven more were refused, each for a path that doubles straight back at its first bend.
- 80 runs of 25 random edits, all undone and then all redone. The saved junction came back exactly, both ways.
- Folders that are nested, linked or oddly named. Files edited by hand, with repeated or unknown keys, a third decimal or a newer version. Names with markup, commas and formulas. A paste, Ctrl-Z, and a folder in an export's place.
- Many long names, 300 stages, 1,500 edits, paths of 60 points and arcs across the whole sheet. The slowest run took about 2 s.

Not tried: the exports in a browser or a spreadsheet, and files without read or write permission.

### Bugs
**1. The list of movements in no stage pushes the stages and their pauses off the screen.**
- Input: at 80 by 24, 28 crosswalks named `StationRoad-north-cross-01` to `-28`, with number n from (2n, 0) to (2n, 9). Press `3` `a`. A four-arm junction with 28 car, bicycle and walking movements, named like `HighStreet-west-bike-ahead`, does the same.
- Right answer: at least the chosen movement's row shows, and the chosen stage's pauses. README.md says that 80 by 24 is enough, and NOTES.md that a name can be of any length and gives way to a pause. Every movement is in no stage when she starts to group them.
- What it did: "In no stage:" takes 14 lines, and the table says "rows 1 to 0 of 28", with no movement in it. The arrows and Space still work, on a row that she can't see.
- With 36 such crosswalks and `3` `a` Space `a` `j` Space, both tables are gone altogether. The one of pauses says only "rows 2 to 1 of 2", where review.html gives 8 s each way.

### For the owner to decide
None of these breaks a written rule.
- **An export doesn't notice that junction.json was replaced.** Open the crossroads, change P1's clearing speed to 0.8 in the file, and press `o` `q`. There's no warning, and pauses.csv gives 11 s from P1 to B1, while the junction.json beside it needs 17 s.
- **Nothing says that an export is out of date.** In the first junction, press `o`, move S1 back by 10 m and quit. pauses.csv still gives 3 s from C1 to P1, which now needs 4 s. review.html has no date or junction's name for a reviewer to go by.
- **The stages screen doesn't warn of a pause across a short stage.** With the stages C1, then none for 1 s, then P1, it gives 0 s for both changes, though C1 to P1 needs 3 s. review.html does warn, and the cycle is right.
- **A crosswalk in the wedge in front of a slanted stop line isn't a conflict.** Draw S1 from (-2.5, 0) to (2.5, 5), C1 from (0, 2.5) to (20, 2.5), and P1 from (-2, -6) to (-2, 2). P1 reaches a metre into C1's lane, past the line, and no pause is listed.
- **Names that begin alike look the same on the cycle screen.** At 80 columns, seven rows all read `HighStreet-west…`. Only the chosen one is spelled out.
- **A stop line's long name runs off drawing.svg.** With the crossroads' S3 named `HighStreetWestbound`, its label is centred 60 pixels from the edge, and is about 175 wide in DejaVu Sans Bold. That's from the font's widths, and wasn't seen in a browser.
- **With 17 stages at 80 by 24, no key shows the pause from the last stage to the first** on the stages screen. It can be reached with 16, and review.html gives it.
