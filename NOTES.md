# Notes

## Open questions about the spec
None.

## Rules that must always hold
1. If two paths overlap at their full widths, they're listed as a conflict, in both directions. However they bend, that holds from a centimetre of overlap, and paths that only touch aren't listed.
2. Wherever two paths meet, the last user has left before the first one arrives. No pause is shorter than the rounded paths need, to within a micrometre of travel.
3. A pause is the fewest whole seconds that's enough for the worst meeting point. Where the working isn't exact, it errs only slightly, and towards the longer pause.
4. Conflicting movements share a stage only if I marked one of them to yield to the other.
5. The table that I see or export belongs to the drawing as it is now.
6. My work isn't lost or overwritten without my being told.
7. If I made an edit and quitting exits with 0, junction.json holds my junction. Someone else's junction.json is never overwritten.
8. An export destroys nothing but this run's own unchanged export, unless I was first told the file's name.
9. Every mark to yield can be seen in the table.
10. However often the cycle repeats, no green starts until every pause before it has passed.
11. Conflicting movements are never green in the same second, unless one is marked to yield to the other.
12. The cycle that I see or export belongs to the junction as it is now, and gives every stage its full time.
13. With no length set, the cycle is the shortest, and no stage gets spare seconds.
14. Setting a length never changes the times that I typed, and only stage 1 gets spare seconds.
15. An export never changes my junction's file, or any file but its own four.
16. Wherever a path is drawn, I can add a bend, and adding it never makes a straight path double back.
17. At 80 by 24, however many movements are in no stage, I can see the chosen row of both tables on the stages screen.

## Other rules
- Two paths that leave from one lane overlap, so they conflict. Straight on and a turn from the same lane share a stage only once one is marked to yield.
- A pause is overrun + (clearing distance + length) / clearing speed − arriving distance / arriving speed. No amber time or legal minimum is added.
- A pause between stages doesn't allow for the stage before, and the review warns of that. The cycle does allow for it.
- Where two paths only touch isn't a meeting point, even if they overlap somewhere else.
- A path covers what a bar of its width passes over, carried squarely along it. On a turn that's tighter than half of the width, the bar's inner end swings past the centre.
- However gentle, a corner is the circular arc that touches both legs, as wide as they have room for. A leg between two corners gives half of its length to each. The screen, the exported drawing and the table all follow that arc.
- A path's ends are cut square. It starts where its centre first crosses its stop line, and the part before that doesn't count. At a slanted line, a wedge behind the line counts, and can conflict with a crosswalk that's wholly behind it, while a wedge in front doesn't count.
- A stop line may cross a path only on its way out. If it's moved from the entry of a U-turn to its exit, the path starts there, and its earlier conflicts go.
- A crosswalk is a movement that's walked both ways. The last pedestrian may come from the far kerb, and the first from the near one.
- Moving a stop line doesn't bend its paths. It cuts them shorter or draws them back along their first legs, and a move that would make one miss the line is refused.
- A bend in the stretch that a path was drawn back by is added as if I'd drawn the path from where it now meets its stop line, to the centimetre. That's one edit, and Esc leaves the path as it was.
- A bend elsewhere leaves the path's other points alone. But while that would make it miss its stop line or set off backwards, it starts from where it meets the line instead.
- With the cursor past an end of a path, a bend starts out at that end, and the cursor goes there. Likewise it starts at the nearest point if it's on a tight corner at the stop line, where no path through the cursor would cross the line.
- A path that was saved doubled back at its start opens as it is, and loses the unseen part at its next bend.
- A stop line can't be deleted while a path starts there.
- A mark to yield is for one pair, in every stage. Only one of the two can yield, the mark doesn't shorten their pauses, and it stays if they stop overlapping.
- While a marked pair is apart, its cell is `y·` on the screen, `y` in review.html and empty in pauses.csv. With either of its cells chosen, the pauses screen says who's marked to yield to whom. `y` on the marked cell removes the mark, and a pair that's apart can't be given a new one.
- When an edit, an undo or a redo makes a marked pair overlap again, the screen names the pair and says that the earlier mark applies. It says so while a move is under way too. That hides no warning that something was taken out of a stage, or isn't saved.
- An edit that makes two movements in one stage conflict, with no mark, goes through. The one that joined the stage later is taken out of it, and the screen says so.
- A movement may be in several stages. One that's in none is named on the stages screen, on the cycle screen and in the review. On the stages screen that list takes two lines at most, and counts those that don't fit. The review names them all.
- On the stages screen, a notice is cut short where it would hide a table's chosen row.
- A stage's time is whole seconds from 1 to 300, and anything else is refused, typed or in a file. A new stage has 10, as does each in an older file, which changes only at the next edit.
- `<` and `>` move the chosen stage one place, with its time, and it stays chosen. Past either end they do nothing. Moving a stage and changing its time are edits.
- Stages run in their order and repeat. Stage 1 starts at second 0, and each is followed by a change of 0 or more whole seconds. An empty stage is all red, and with no stages there's no cycle.
- A movement stays green through a change if it's in the stages on both sides, the last and first included. Otherwise its green ends when its stage does. One that's in every stage never ends or starts, so no pause runs from it or to it.
- A pause holds across any number of stages, round the cycle's end, and whether or not one of the pair yields. With no set length, the cycle is the shortest that allows that, and within that length every stage starts as early as it can.
- The set length is whole seconds from 1 to 600, or 0 for none, and anything else is refused, typed or in a file. A new junction has none, and nor does an older file. Changing it is an edit. It can be set with no stages, and is kept and shown.
- The cycle is timed to the set length after every edit. Whichever stage is first starts at 0 and runs on for as long as the length allows, even beyond 300 s. Each other stage lasts its time, and then starts as early as it can. A green that ends with stage 1 runs on with it.
- Stage 1's spare seconds can be more than the length adds to the shortest cycle, since it also takes time in which it only waited. So it may get some when the set length is just that of the shortest cycle.
- A set length that's too short is kept, and applies again once it's enough. No edit is refused for it. Until then the cycle is timed as if none were set, in cycle.csv too. The opening screen, the cycle screen, review.html and the notice of every export that's written say how much too short it is, and so does any edit, undo, redo or move under way that changes that figure. On opening it comes after any other warning, so that it hides none.
- While a length is set, the cycle screen and review.html give it, how long each stage really lasts, and stage 1's spare seconds. The stages screen shows the times that I typed.
- A movement turns green as soon as the stage before has ended and its own pauses allow, even ahead of its stage. But it never starts before one that it yields to and that turns green in the same change, so it may hold up others in turn. A mark whose pair is apart holds up nothing.
- A green's start is from 0 to the length less 1, and its end from 1 to the length. One that's always on runs from 0 to the length.
- A start is said to have waited for the end of the stage before, or else a pause, or else the movement that it yields to. Among equals, the first in the table is named, even in a ring of marks, whose movements may then name only one another.
- The cycle screen reads without colour, and at 80 by 24 the arrows reach every figure.
- cycle.csv has a row for each green, in the table's order and then by start. It's encoded like pauses.csv, and has only its heading if there's no green.
- Places are within 10 km of the origin, to the centimetre. Widths and speeds are 0.01 to 100, overruns 0 to 100 and lengths 0 to 1000. A name is one word.
- A name can be of any length. Where it would leave no room for a pause, the screen shortens it or wraps the line.
- A junction.json that isn't valid is refused and left alone. One whose stages break rule 4 opens with those movements taken out, and a warning.
- A junction.json that names a movement twice in one stage, or repeats a mark to yield, isn't valid. The message names the repeat.
- If a saved stop line only reached its path while bends were inexact, the junction still opens. That line is lengthened at both ends until it crosses its paths, or moved aside a little if it runs along one, and the screen says so. The file changes at the next edit.
- If someone else changes junction.json, it isn't overwritten. Work that can't be saved is flagged on the screen and printed at exit, with exit code 1.
- If junction.json or its folder is missing, the next edit writes it afresh, and saving goes on as usual.
- After any edit in this run, quitting looks at the file again, as do Ctrl-C and a signal. A missing one is written afresh. One that holds something else, or can't be read or written, is left alone, and the junction is printed. One that already has the very bytes that would be saved needn't be writable.
- With no edit, quitting writes and prints nothing, whatever became of the file. An edit counts even if it's undone, but putting a thing down where it was isn't one.
- If any of the four files is a symbolic link, even a broken one, or is where junction.json links to, even if it isn't there yet, `o` writes none of them, however often it's pressed. It names each such file and says why, and asks about no other until those are dealt with. A folder that's reached through a link is like any other, and so is a hard link, whose other name keeps its contents.
- Otherwise `o` writes at once if each of its four files is missing, or holds exactly what this run last exported there, or exactly what would be written now. Any other file is in the way, and so is one that can't be read.
- If a file is in the way, `o` writes none of them. It names each that is, and says that `o` again will replace them, all of which can be read at 80 by 24.
- `o` as the very next key writes all four, however quickly it's typed, unless a file that wasn't named is now in the way, when it asks again. Any other key drops the question, and does its usual job.
- If junction.json holds anything but what this run last read or saved, or can't be read, an export still writes the junction on my screen. Each one that's written warns of that, and leaves the file alone. One that's missing, or only waiting for my last edit to be saved, gets no warning.
- An export isn't updated by later edits.
