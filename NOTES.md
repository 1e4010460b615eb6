# Notes

## Open questions about the spec
- **What if segments don't meet only at their ends?** SPEC.md takes it as given. Such a drawing is refused, and the failure names two segments at fault. Nothing is split or snapped.
- **What is "loose"?** SPEC.md speaks of lines that dangle, but defines a loose line as one with the same face on both sides. The definition is followed, so a line that ties an island to a wall is loose too.
- **Can a loose line be erased?** SPEC.md only speaks of erasing to merge. It can, and no faces merge.
- **Should callers be able to build an `Area`?** They can, so that they can add areas up and print the sum. `to_float()` then panics on one of about 2^1023 or more, though no face reaches 2^128. It could return infinity instead.

## Rules that must always hold
1. Every line has exactly one face on each side, counting the outside, and is reported as loose just when both are the same.
2. An island belongs to the smallest face that surrounds it.
3. Bounded faces always number segments minus junctions plus connected pieces.
4. A face's area is exactly what its outline encloses, less its holes, however large the coordinates.
5. Erasing a line merges the faces on its two sides and no others, and their areas add up.
6. Lines that cross, overlap or end partway along another are refused, and never give wrong faces.
7. The faces don't depend on the order of the lines, or on which way each was drawn.

## Other rules that a user would notice
- Bounded faces are numbered from 1 by their least corner (by x, and then y), and from south to north where they share it. An absorbed face's id is never used again, so ids have gaps after a merge.
- When two faces of equal area merge, the lower id is kept.
- Faces are neighbors only if they share a line. A corner isn't enough.
- A hole that touches the outline or another hole at a corner is a ring of its own. An island of several rooms that share walls is one hole, and an island of loose lines is none.
- The outside's holes are the outer edges of what lies in it.
- A ring begins at its least corner, and has a corner at every junction, even where it runs straight on. Holes are in the order of their corners, neighbors in the order of their ids, and other lists of labels in the order of the input.
- A junction is any point where a line ends, even if only one does. It goes when its last line is erased.
- Any text is a label, even an empty one, and labels are compared byte for byte.
- If a drawing has several flaws, one is reported, and a repeated label or a line with no length comes before a clash.
- No segments make a valid drawing, which has only the outside.
