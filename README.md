# Intergreen

Intergreen is a terminal program for traffic light technicians. You draw the paths of cars, bicycles and pedestrians through a junction, and it works out how long each green light has to wait for the others. Then it times the whole cycle, and exports the drawing and the figures for review.

- A **movement** is a car path or a bicycle path from a stop line, or a crosswalk. Each has its own light.
- Two movements **conflict** if they overlap at their full widths.
- A **pause** is the time from the end of one movement's green to the start of a conflicting one's. It lets the last user leave before the first arrives.
- A **stage** is a group of movements that are green together. Two that conflict can share a stage only if you mark one to **yield** to the other.
- The **cycle** is one round of all the stages, with the pauses between them.

Read [What the timing leaves out](#what-the-timing-leaves-out) before you rely on the figures.

## A first junction

You need a terminal that has Braille characters and at least 80 by 24 cells. A larger one gives a finer picture. Build the program, and give it a folder to keep the junction in, which it makes if that's missing.

    stet build
    tmp/main corner

The arrows or `hjkl` move the cursor, and capitals go ten steps. Type these keys in order.

| Type | To |
|-|-|
| `s` `K` Enter | draw a stop line, S1 |
| `jjjjj` `c` `LLLL` Enter | draw a car path, C1, from it. Space on the way would bend it |
| `HJ` `w` `KK` Enter | draw a crosswalk, P1, over the path. The table shows 3 s from C1 to P1, and 5 s back |
| Tab `m` `HH` Enter | move the stop line back by 10 m. Both pauses become 4 s |
| `2` | see the working for a pause. Here `y` would mark a row to yield to a column |
| `3` `a` Space | add a stage, and put C1 in it |
| `a` `j` Space | add a second stage, with P1 |
| `e` `20` Enter | give it 20 s in place of 10. `<` and `>` would move it |
| `4` | see the cycle, which is 38 s |
| `e` `60` Enter | set its length to 60 s. Stage 1 gets the 22 s spare |
| `o` `q` | export and quit |

corner/cycle.csv now says when each light is green.

    movement,start,end,seconds,cycle
    C1,0,32,32,60
    P1,36,56,20,60

To see a whole junction, run `tmp/main examples/crossroads`.

## Drawing your own

Press `?` for all of the keys. `u` undoes an edit, and `r` redoes it.

A new movement has typical figures. Select it on the drawing and press `e` to **supply your own width and speeds**. `i` adds a bend at the cursor. A corner is rounded as widely as its legs allow, so add a point on the straight for a tighter turn.

If an edit makes two movements in one stage conflict, and neither yields, the one that joined later is taken out, and the screen says so. A mark to yield stays when its two movements are moved apart. Its cell then shows `y·`, and the screen tells you when it applies again.

## How a pause is worked out

At each point where two paths overlap, measured along each from its stop line or kerb:

    overrun + (distance + length of a user) / clearing speed - distance / arriving speed

The first part is the last user of the green that ends, and the second is the first user of the green that starts. The pause is the largest of these, rounded up to a whole second, and at least 0. Overrun is how long after green a user may still cross the stop line. End each path where it leaves the junction, since all of a merge that's drawn is counted.

## How the cycle is timed

Stages run in their order and repeat, and stage 1 starts at second 0. All of a stage's members are green for its time, which is 1 to 300 whole seconds, and 10 in a new stage. The change to the next stage takes 0 or more whole seconds. Unless you set its length, the cycle is the shortest in which every pause holds, across any number of stages and round its end, and within that each stage starts as early as it can.

A green ends with its stage, unless the movement is in the next one too. It starts as soon as the stage before has ended and its own pauses allow, even ahead of its stage. But of two conflicting movements that turn green in the same change, the one that yields never starts first.

On screen `4`, up and down choose a movement, and the screen says what each of its starts waited for. Left and right go through the stages, and bring their figures into view. In a bar, `█` is green, `·` is red and `▒` is some of each. A green such as "38 to 10" runs round the cycle's end.

## Setting the cycle's length

On screen `4`, `e` sets the length to whole seconds from 1 to 600, or 0 for none. The cycle is timed to it, and again after every edit. Stage 1 runs on past its time for as long as the length allows, and so do the greens that end with it. Each other stage lasts its time, and starts as early as it can. The cycle screen and review.html then give the set length, stage 1's spare seconds and how long each stage really lasts. The times that you typed don't change.

Stage 1 can get more spare seconds than you added to the cycle, since it also takes time that was only spent waiting for a pause across it.

**A length that's too short isn't met,** since no pause or stage is ever cut. It's kept, and until it's enough the cycle is the shortest one, as if none were set. The edit that causes that says how many seconds are missing, and so do the opening screen, the cycle screen, each export's notice and review.html. cycle.csv just gives the real cycle.

## Saving and exporting

Every edit is saved in the folder's junction.json, which is written afresh if it or the folder has been deleted. If it can't be saved, the screen says so, as it does if someone else has changed the file, which is then left alone. In either case, quitting prints your junction and exits with 1.

A junction.json from before stages had times opens with 10 s for each, and one from before lengths could be set opens with none. After an edit, it can't be opened by the older program.

`o` exports four files beside it. review.html has the drawing and every figure, pauses.csv has the table of pauses, drawing.svg has the drawing, and cycle.csv has each green.

If an export would lose anything but this run's own export, `o` names the files, and waits for `o` again. If one of the four is a symbolic link, or junction.json links to it, `o` names it and writes nothing. An export always shows the junction on your screen, and warns you if someone else has changed junction.json, or it can't be read.

## What the timing leaves out

- **A movement can turn green while one that yields to it is already green, with no pause or warning.** In the first junction, mark C1 to yield to P1, and make three stages of 10 s: C1, then C1 and P1, then none. C1 is green from 0 to 20 and P1 from 10, so pedestrians step out into moving traffic.
- **There's no amber and no legal minimum.** A light is only green or red, and either may last just a second. A pause is only what the formula gives, so check it against the rules that apply to you.
- **A pause between stages doesn't allow for the stage before.** Stage 1 to 2 and stage 2 to 3 can both be 0 s while 1 to 3 needs 6 s. review.html warns of that, but the stages screen doesn't. The cycle allows for it, so take your times from there.
- **A path is cut square at a slanted stop line,** where its centre crosses the line. So a wedge behind the line counts, and a wedge in front of it doesn't. A crosswalk that reaches only into the wedge in front isn't listed as a conflict.
- **A path counts only from where it first crosses its stop line.** If you move the line from the entry of a U-turn to its exit, the path's earlier conflicts go. They're listed among the changes beside the drawing, but there's no warning.

## Limits of the screens and the exports

- Later edits don't update an export, and nothing says that it's out of date. review.html has no date or junction's name, so export again before you send it.
- If there are more warnings at once than the screen holds, the last ones are cut off.
- When you redo an edit that took a movement out of a stage, the screen says only "Redone."
- Long names that begin alike look the same on the cycle screen. Only the chosen one is given at more length, below the bars.
- With 17 stages or more at 80 by 24, the stages screen can't show the pause from the last stage to the first. review.html gives it.
- A stop line's long name can run off the edge of drawing.svg.

## How exact it is

A corner is a true arc of a circle, however gentle, and overlaps are found on those arcs.

- An overlap of a centimetre or more is always listed, and paths that only touch never are. The change comes at a few micrometres, and ground that's shared more thinly than that counts as touching.
- Distances to clear are rounded up to a millimetre, and distances to arrive down. At a point where either path bends, the distances along both may be up to one more millimetre out, in the same direction.
- A distance that's within a micrometre of a whole millimetre is taken to be that millimetre, so that an exact 6 s isn't rounded up to 7. The time that's needed can be too short only by the time to cover that micrometre on each path, which is under two millionths of a second at a new movement's speeds.
- It's too long by at most 2 mm / clearing speed + 2 mm / arriving speed, which is 0.003 s or less at a new movement's speeds. A pause is a second longer than necessary only if the true time is that close below a whole second.
- The screen and the exported drawing show an arc as short chords, which stay within half a millimetre of it.

## What's proved

`stet prove` shows that these rules hold for any junction, whether drawn or read from a file. They don't rule out a crash.

The proofs of the table, the stages and the cycle all start from the meeting points that were found, which are places where two paths overlap. **Finding those points isn't proved,** and nor is anything else under [What's only tested](#whats-only-tested).

**The table.**

- The meeting points are looked for on paths that are made from each movement's points, width and stop line as they are now.
- Two movements are listed as a conflict exactly when a meeting point was found for them. A conflict is listed in both directions, and no movement conflicts with itself.
- After each pause, the last user has left every one of those points by the time the first arrives, at the speeds given. Unless the pause is 0, a second less wouldn't be enough at the point that's given as the worst.
- The text for a cell is that pause, or no number if there's no conflict. It has a y exactly if its row is marked to yield to its column, even while the two are apart.

**The stages.**

- Two movements that are listed as a conflict share a stage only if one is marked to yield to the other. Marking one pair changes no other pair's mark.
- To meet that rule, a movement is taken out of a stage only if it conflicts with one that joined earlier and stays, and neither yields. The rest keep their order.
- Each one that's taken out is noted for a warning.
- When a movement can't join a stage, the members that are found to keep it out are exactly those that conflict with it, with no mark. The movements in no stage are found exactly too.
- The pause between two stages is the longest from a movement that stops to one that starts, or 0 if there's none.

**The cycle.** It's always timed from the stages, times, set length, marks and pauses that the junction has now.

- There's a cycle exactly if there's a stage. Stage 1 starts at 0, each stage has its full time before the next, and each of its members is green for all of that time.
- From the end of any green to the next start of a conflicting one is at least their pause, round the cycle's end too. No pause runs from a green that's still on, or to or from one that's always on.
- Two movements that are listed as a conflict are green in the same second only if one is marked to yield to the other.
- A green's start is from 0 to the length less 1, and its end from 1 to the length.
- The cycle has the set length whenever that's enough to give each stage its time and keep the pauses. Stage 1 then gets as many spare seconds as will fit, and its members stay green for them. Given that, each other stage starts as early as it can.
- With no set length, or one that's too short, there are no spare seconds. The cycle is the shortest that gives each stage its time and keeps the pauses, and within that each stage starts as early as it can.
- Unless its movement is in every stage, a green ends exactly when one of its stages does. Only stage 1 lasts longer than its time.
- Timing the cycle changes none of the times that you typed.

**Names.**

- No two things have one name. Stages and marks name only movements, no stage names one twice, no mark is repeated, and no two movements yield to each other.
- Once it's been read, a junction is refused exactly if it breaks one of those rules, or has a path or a stop line that can't be drawn.
- Mending an old file changes only the ends of stop lines, and each such line is noted for a warning.

**Files.** These proofs are about when a file is written, and not about what its text says.

- A save replaces the file only if it's missing, or holds what this run read at the start, wrote or tried to write. That's so even after a save has failed.
- Your work counts as saved only once it has been written, or found to be in the file already.
- Once an edit has been noticed, the last step of quitting saves your junction, or else prints and exits with 1. With no edit, that step saves and prints nothing.
- An export replaces a file only if `o` has asked about it, or it's missing, or it holds this run's last export or just what's being written. When `o` stops to ask, it has written nothing.
- An export writes only to its own four names, and only after it has looked for links and found none.
- Nothing but a save or an export writes a file.

One gap remains. A file is compared just before it's replaced, so a change that another program makes in that very instant can still be lost.

## What's only tested

`stet test --scripts` runs the tests.

- **The geometry** is in floating point, and rounds the corners, cuts a path at its stop line, and finds the meeting points and their distances. It's compared with cases worked by hand, and with a separate model that's made of true circles, both on random paths and on whole random junctions with stop lines, widths and speeds. Touching is tried on bends of many angles and sizes. The limits under "How exact it is" rest on these tests.
- **The greens** are compared with a slow model that tries every timetable, on thousands of small random junctions, with and without a set length. That checks that each starts as soon as it may, waits for those that it yields to and lasts no longer than it should. It also checks that a movement in no stage has none, and what each start is said to have waited for.
- **The screens and the exported files** are tested to put the proved figures in the right rows, columns and bars, and the screens to fit long names and lists. The times in a pause's working, how long each green and stage lasts, and the list of what an edit changed are tested too.
- **The warnings** are tested to appear when they should. They include that a movement is out of a stage, that an earlier mark applies again, that a set length is too short and that junction.json has changed.
- **The keys and undo** are tried in fixed and random runs. Adding a bend is tried on random paths, with stop lines that cut them short or draw them back.
- **Reading junction.json** is tested to give back the whole junction that was saved. So is reading its older forms, including which stop lines need mending and where their new ends go.
- **Saving** is tested to notice each edit, to happen however you quit, and to print your junction if it fails. The tests delete and replace files during random runs of edits and exports, fill the disk, cut the power, and run two copies on one folder.
- **Exporting** is tested to find links, to show the names of the files that it asks about, and to go ahead when it should. No test opens the files in a browser or a spreadsheet.

## What's checked at run time

The ranges of numbers, and that a name is one word, are checked as they're typed or read.
