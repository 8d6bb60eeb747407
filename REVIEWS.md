# Reviews

## 2027-01-08, at 40532c1

One bug, in editing a path. No wrong pause or cycle was found.

### What was tried
All of it was on the built program, through a terminal.
- 800 random junctions (16,800 pairs of paths) against a separate model of the geometry, with tight turns, shared and reversed paths, slanted stop lines and the sheet's edge. No conflict was missed, and no pause was short. The 15 figures above the model's were at real meeting points that its samples had missed.
- 1,500 random sets of stages, times, marks and set lengths against a separate model of the cycle. cycle.csv and the stages' figures in review.html agreed every time.
- Runs of 500 random keys, each reopened and exported. Odd numbers and names, the largest figures, and a terminal that's shrunk to one cell.
- A junction.json that's cut short, empty, doubled or linked, two copies on one folder, signals and a closed terminal.

### Bugs
**1. After a stop line is moved back, its paths can't be bent in the stretch that they gained.**
- Input: README.md's first junction, up to and including Tab `m` `HH` Enter, so that C1 runs from x = -10 to 20. Then `g` `-5` Tab `2.5` Enter, which is on C1 and 5 m past S1, and `i` `k`.
- Right answer: C1 bends there, and still starts at S1. Help says that `i` adds "a bend at the cursor", and the spec has her both bend paths and move stop lines. The same keys work at x = 5, and at x = -5 if S1 was drawn at -10 in the first place.
- What it did: `k`, `j`, `K` and `J` are each refused with "C1 has to cross its stop line, S1."
- Enter then says "Moved C1", and saves a path that doubles back on itself unseen, through x = 0, -5 and 20. From then on, dragging C1's far end up or down (`g` `20` Tab `2.5` Enter, Enter, `k`) is refused with the same message, though it worked before. The pauses stay right.
- The crossroads refuses the bend too, with S1 moved to x = -26 and `i` `k` at (-21, -2).

### For the owner to decide
Each was seen, and none breaks a written rule.
- **A movement gets no pause from one that yields to it and is already green.** In the first junction, mark C1 to yield to P1, with the stages C1, then C1 and P1, then none. C1 is green from 0 to 20 and P1 from 10, so pedestrians step out into moving traffic. Nothing warns of it.
- **A set length that's too short is easy to miss later.** Set the crossroads to 30 s, quit, open it and press `o`. Neither the opening screen nor the export's notice mentions it, and cycle.csv just says 40. The cycle screen and review.html do warn.
- **Redo takes a movement out of a stage without saying so.** Move P1 onto C1 while they share a stage, and the screen says that P1 is out. After `u` and `r` it's out again, and the screen says only "Redone."
- **An export writes through a link.** With cycle.csv a link to junction.json, `o` names only cycle.csv, and `o` again replaces the junction with the table. With no edit in that run, quitting exits with 0, and the junction is gone. It takes a link that's made by hand.
- **A stop line that's moved to a U-turn's exit drops the path's earlier conflicts.** The side panel shows "4 s → none", but there's no warning.
- **There's no amber or minimum green.** With both of the first junction's stages at 1 s, the 10 m crosswalk gets 1 s of green, with no warning.
- **Many warnings at once are cut off.** With names of 28 letters and 8 stages, an edit that took 16 members out filled 80 by 24. The last of them, and the warning about the set length, weren't shown.
