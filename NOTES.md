# Notes

## Open questions about the spec
None.

## Rules that must always hold
1. If two paths overlap at their full widths, they're listed as a conflict, in both directions. However they bend, that holds from a centimetre of overlap, and paths that only touch aren't listed.
2. A pause is the fewest whole seconds in which, wherever two paths meet, the last user has left before the first one arrives. It's never too short by more than a micrometre of travel, and any other error is slight and towards the longer pause.
3. Conflicting movements share a stage, or are green in the same second, only if I marked one of them to yield to the other.
4. Every mark to yield can be seen in the table.
5. The table and the cycle that I see or export belong to the junction as it is now.
6. However often the cycle repeats, every stage has its full time, and no green starts until every pause before it has passed.
7. With no length set, the cycle is the shortest, and has no spare seconds. Setting one gives them only to stage 1, and never changes the times that I typed.
8. My work isn't lost or overwritten without my being told, and someone else's junction.json is never overwritten. If I made an edit and quitting exits with 0, junction.json holds my junction.
9. An export never changes my junction's file, or any file but its own four. It destroys nothing but this run's own unchanged export, unless I was first told the file's name.
10. Wherever a path is drawn, I can add a bend, and adding it never makes a straight path double back.
11. At 80 by 24, however many movements are in no stage, I can see the chosen row of both tables on the stages screen.

## Other rules

### Paths and stop lines
- Places are within 10 km of the origin, to the centimetre. Widths and speeds are 0.01 to 100, overruns 0 to 100 and lengths 0 to 1000.
- Two paths that leave from one lane overlap, so they conflict. Where two paths only touch isn't a meeting point, even if they overlap somewhere else.
- A path covers what a bar of its width passes over, carried squarely along it from end to end. On a turn that's tighter than half of the width, the bar's inner end swings past the centre.
- A corner's arc touches both of its legs. A leg between two corners gives half of its length to each.
- A crosswalk is walked both ways. The last pedestrian may come from the far kerb, and the first from the near one.
- Moving a stop line doesn't bend its paths. It cuts them shorter or draws them back along their first legs, and a move that would make one miss the line is refused.
- A stop line can't be deleted while a path starts there.

### Bends
- Adding a bend is one edit, and Esc leaves the path as it was.
- A bend in the stretch that a path was drawn back by restarts the path, as if I'd drawn it from where it now meets its stop line, to the centimetre.
- A bend elsewhere leaves the path's other points alone. But while that would make it miss its stop line, or make a drawn-back path set off backwards, the path is restarted instead.
- A path that was saved doubled back at its start opens as it is, and its next bend restarts it without the unseen part.
- With the cursor past an end of a path, a bend starts out at that end, and the cursor goes there. Likewise it starts at the nearest point if it's on a tight corner at the stop line, where no path through the cursor would cross the line.

### Marks and stages
- A mark to yield is for one pair, in every stage, and doesn't shorten their pauses, in the table or in the cycle.
- While a marked pair is apart, its cell is `y` in review.html and empty in pauses.csv, and the mark holds up no green. With either of its cells chosen, the pauses screen says who's marked to yield to whom. `y` on the marked cell removes the mark, and a pair that's apart can't be given a new one.
- A movement may be in several stages, and an empty stage is all red.
- A movement that's in no stage is named on the stages screen, on the cycle screen and in the review. On the stages screen that list takes two lines at most, and counts those that don't fit. The review names them all.
- `<` and `>` move the chosen stage one place, with its time, and it stays chosen. Past either end they do nothing.

### The cycle
- A new junction has no set length. One can be set with no stages, and is kept and shown. No edit is refused for making it too short.
- Whichever stage is first gets the spare seconds, even beyond 300 s. The stages screen still shows the times that I typed.
- A movement that waits for one that it yields to may hold up others in turn.
- A green that's always on runs from 0 to the cycle's length.
- A start is said to have waited for the end of the stage before, or else a pause, or else the movement that it yields to. Among equals, the first in the table is named, even in a ring of marks, whose movements may then name only one another.

### Notices and screens
- An edit, an undo, a redo or a move under way names each marked pair that it makes overlap again. It mentions a set length that's too short only if it changes that length or the seconds missing.
- A notice gives lengthened stop lines first, then movements taken out of stages, then a length that's too short, and then marks that apply again. None of them hides a warning that my work isn't saved.
- On the stages screen, a notice is cut short where it would hide a table's chosen row.
- A name can be of any length. Where it would leave no room for a pause, the screen shortens it or wraps the line.
- The cycle screen reads without colour, and at 80 by 24 the arrows reach every figure.

### Opening and saving
- A junction.json that isn't valid is refused and left alone, and the message names any repeated member of a stage or repeated mark. One whose stages break rule 3 opens with those movements taken out, and a warning.
- If a saved stop line only reached its path while bends were inexact, the junction still opens. That line is lengthened at both ends until it crosses its paths, or moved aside a little if it runs along one, and the screen says so.
- Any change to the junction is an edit, including a stage's time or place and the set length. It counts even if it's undone, but putting a thing down where it was isn't one.
- With no edit, junction.json isn't written, even if it's in an older form, was mended on opening or has been deleted.
- After any edit in this run, quitting looks at the file again, as do Ctrl-C and a signal. One that can't be read counts as one that can't be saved. One that already has the very bytes that would be saved needn't be writable.

### Exporting
- A link stops `o` however often it's pressed, even if the link is broken. `o` says why for each such file, and asks about no other until those are dealt with. A folder that's reached through a link is like any other, and so is a hard link, whose other name keeps its contents.
- Otherwise `o` writes at once if each of its four files is missing, or holds exactly what this run last exported there or what would be written now. Any other file is in the way, even one that can't be read, and the question that names them all can be read at 80 by 24.
- `o` as the very next key writes all four, however quickly it's typed, unless a file that wasn't named is now in the way, when it asks again. Any other key drops the question, and does its usual job.
- Every export that's written warns of a junction.json that holds anything but what this run last read or saved. One that's missing, or only waiting for my last edit to be saved, gets no warning.
- cycle.csv's rows are in the table's order, and then by start. It's encoded like pauses.csv, and has only its heading if there's no green.
