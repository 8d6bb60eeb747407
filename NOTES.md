# Notes

## Open questions about the spec
- **Do two paths that leave from one lane conflict?** They overlap, and the spec lists every pair that overlaps, so they do. Straight on and a turn from the same lane share a stage only once one is marked to yield.
- **Which formula gives a pause?** The spec names none, so this is the usual one for intergreen times: overrun + (clearing distance + length) / clearing speed − arriving distance / arriving speed. No legal minimum, such as the amber time, is added.
- **What if an edit makes two movements in one stage conflict?** The edit goes through, the one that joined the stage later is taken out of it, and the screen says so.

## Rules that must always hold
1. If two paths overlap at their full widths, they're listed as a conflict.
2. Wherever two paths meet, the last user has left before the first one arrives.
3. A pause is the fewest whole seconds that's enough for the worst meeting point.
4. Conflicting movements share a stage only if I marked one of them to yield to the other.
5. The table that I see or export belongs to the drawing as it is now.
6. My work isn't lost or overwritten without my being told.
