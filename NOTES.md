# Notes

## Open questions about the spec
None.

## Rules that must always hold
1. Every line has exactly one face on each side, counting the outside, and is reported as loose just when both are the same.
2. An island belongs to the smallest face that surrounds it.
3. Bounded faces always number segments minus junctions plus connected pieces.
4. A face's area is exactly what its outline encloses, less its holes, however large the coordinates.
5. Erasing a line merges the faces on its two sides and no others, and their areas add up. So after slivers are cleared, the total bounded area is as before, less those that the outside absorbed.
6. `assemble` refuses lines that cross, overlap or end partway along another, and never gives them wrong faces.
7. Where the lines lie, and the faces with their ids and areas, don't depend on the order, direction or labels of the lines or strokes. That holds as a drawing is assembled, and if it's then cleared of slivers. It doesn't cover which id is kept when a stroke is erased, since the stroke's lines go from its start to its end.
8. Strokes with different labels are always accepted, and their lines meet only at their ends, so every rule about faces holds of them.
9. As assembled, each stroke with length is one unbroken chain of lines from its start to its end, and no junction on the chain is over half a unit, in x or y, from some one point of the stroke.
10. After slivers are cleared, no bounded face is under the limit, so clearing again with that limit changes nothing.
11. Clearing never makes one face of two bounded faces that were each at or over the limit.

## Other rules that a user would notice
- Bounded faces are numbered from 1 by their least corner (by x, and then y), and from south to north where they share it. An absorbed face's id is never used again, so ids have gaps after a merge.
- A hole that touches the outline or another hole at a corner is a ring of its own. An island of several rooms that share walls is one hole, and an island of loose lines is none.
- The outside's holes are the outer edges of what lies in it.
- A ring begins at its least corner, and has a corner at every junction, even where it runs straight on.
- Faces that share only a corner aren't neighbors.
- A junction is any point where a line ends, even if only one does. It goes when its last line is erased.
- Any text is a label, even an empty one, and labels are compared byte for byte.
- If a drawing has several flaws, just one is reported.
- No segments make a valid drawing, which has only the outside.

### Strokes
- A stroke with no length makes no pin, but its label is taken.
- A stroke's steps are numbered from 1. Those along an earlier stroke's lines count too, so the numbers in its lines' labels can have gaps.
- Where a sketch's lines are in the order of the input, they go by the stroke that labels them, and then by that number.
- Strokes and lines are looked up apart, so a stroke can have the same label as a line.
- A bent stroke is listed as bent whichever lines it loses, and one that has lost them all remains until it's erased itself.
- If several labels are repeated, the one that's named is the first to come a second time.

### Slivers
- A face is judged by its area without its holes, and a sliver can merge with an island in it.
- The lengths of a sliver's lines are compared exactly.
