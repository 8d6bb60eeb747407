# Intergreen

Draw the paths of cars, bicycles and pedestrians through a junction in a terminal, and get the pauses needed between their green lights.

    stet build
    tmp/main examples/crossroads

It takes a folder, which it makes if that's missing. Every edit is saved there in junction.json, and `o` exports review.html (the drawing and every figure), pauses.csv and drawing.svg beside it. The terminal needs Braille characters and at least 80 by 24 cells, and a larger one gives a finer picture. Press `?` for all of the keys.

## A first junction

Run `tmp/main corner`. The arrows or `hjkl` move the cursor, and capitals go ten steps.

| Type | To |
|-|-|
| `s` `K` Enter | draw a stop line |
| `jjjjj` `c` `LLLL` Enter | draw a car path from it. Space on the way would bend it |
| `HJ` `w` `KK` Enter | draw a crosswalk over the path. The table shows 3 s from C1 to P1, and 5 s back |
| Tab `m` `HH` Enter | move the stop line back by 10 m. Both pauses become 4 s |
| `2` | see the working for a pause. Here `y` marks a row to yield to a column |
| `3` `a` Space | add a stage, and put C1 in it |
| `o` `q` | export and quit |

A new movement has typical figures. Select it on the drawing and press `e` to **supply your own width and speeds**. A corner is rounded as widely as its legs allow, so add a point on the straight for a tighter turn.

## How a pause is worked out

At each point where two paths overlap, measured along each from its stop line or kerb:

    overrun + (distance + length of a user) / clearing speed - distance / arriving speed

The first part is the last user of the green that ends, and the second is the first user of the green that starts. The pause is the largest of these, rounded up to a whole second, and at least 0. Overrun is how long after green a user may still cross the stop line. End each path where it leaves the junction, since all of a merge that's drawn is counted.

## How exact it is

A corner is a true arc of a circle, however gentle, and overlaps are found on those arcs.

- An overlap of a centimetre or more is always listed, and paths that only touch never are. The change comes at a few micrometres, and ground that's shared more thinly than that counts as touching.
- Distances to clear are rounded up to a millimetre, and distances to arrive down. At a point where either path bends, the distances along both may be up to one more millimetre out, in the same direction.
- So the time that's needed is never too short. It's too long by at most 2 mm / clearing speed + 2 mm / arriving speed, which is 0.003 s or less at a new movement's speeds. A pause is a second longer than necessary only if the true time is that close below a whole second.
- The screen and the exported drawing show an arc as short chords, which stay within half a millimetre of it.

## What's proved

These hold for the table that the program keeps for any junction, whether drawn or read from a file. They start from the meeting points that were found. **Finding those points and their distances is only tested.**

- Two movements are listed as a conflict exactly when a meeting point was found for them.
- After each pause, the last user has left every one of those points by the time the first arrives, at the speeds given. A second less wouldn't be enough, unless the pause is 0.
- Two movements that are listed as a conflict share a stage only if one is marked to yield to the other. Stages that meet this rule are left as they are.
- The pause between two stages is the longest from a movement that stops to one that starts, or 0 if there's none.

## What's only tested

- The geometry is in floating point. It's compared with cases worked by hand, and on random paths with a separate model that's made of true circles. Touching is tried on bends of many angles and sizes. The limits under "How exact it is" rest on these tests.
- The keys, the screens, undo, saving and the exported files. That includes random runs of edits, a full disk, and two copies at work on one folder.
- The ranges of numbers are checked at run time, as they're typed or read.
