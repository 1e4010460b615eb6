# Notes

## Open questions about the spec
None.

## Rules that must always hold
1. Every line has exactly one face on each side, counting the outside, and is reported as loose just when both are the same.
2. An island belongs to the smallest face that surrounds it.
3. Bounded faces always number segments minus junctions plus connected pieces.
4. A face's area is exactly what its outline encloses, less its holes, however large the coordinates.
5. Erasing a line merges the faces on its two sides and no others, and their areas add up.
6. `assemble` refuses lines that cross, overlap or end partway along another, and never gives them wrong faces.
7. The faces don't depend on the order of the lines, or on which way each was drawn.
8. Strokes with different labels are always accepted, and their lines meet only at their ends, so every rule about faces holds of them.
9. As assembled, each stroke with length is one unbroken chain of lines from its start to its end, and no junction on the chain is over half a unit, in x or y, from some one point of the stroke.
10. Where the strokes' lines lie, and the faces' ids and areas, don't depend on the strokes' order or direction.
11. After slivers are cleared, no bounded face is under the limit, so clearing again with that limit changes nothing.
12. Clearing never makes one face of two bounded faces that were each at or over the limit.
13. After clearing, the total bounded area is as before, less the slivers that the outside absorbed.
14. When a drawing is assembled and then cleared, where the remaining lines lie, and the faces' ids and areas, don't depend on the order, direction or labels of its lines or strokes.

## Other rules that a user would notice
- Bounded faces are numbered from 1 by their least corner (by x, and then y), and from south to north where they share it. An absorbed face's id is never used again, so ids have gaps after a merge.
- When two faces of equal area merge, the lower id is kept.
- Faces are neighbors only if they share a line. A corner isn't enough.
- A hole that touches the outline or another hole at a corner is a ring of its own. An island of several rooms that share walls is one hole, and an island of loose lines is none.
- The outside's holes are the outer edges of what lies in it.
- A ring begins at its least corner, and has a corner at every junction, even where it runs straight on. Holes are in the order of their corners, neighbors in the order of their ids, and other lists of labels in the order of the input.
- A junction is any point where a line ends, even if only one does. It goes when its last line is erased.
- Any text is a label, even an empty one, and labels are compared byte for byte.
- If a drawing has several flaws, one is reported, and a repeated label or a line with no length comes before a clash.
- No segments make a valid drawing, which has only the outside.
- A loose line can be erased, and no faces merge.
- Callers can build an `Area`, to add areas up and print the sum.

### Strokes
- A point rounds to the nearest whole x and y, and halves go up. The pins are the strokes' ends, and the rounded points where two strokes cross as drawn.
- A stroke runs through every pin that some point of it, as drawn, rounds to, in order along it. Each step from pin to pin is a line, and steps between the same two pins, either way, are one line. Wider gaps stay open.
- A stroke with no length makes no pin and has no lines, but its label is taken.
- A line takes its direction and label from the earliest stroke that runs along it: that stroke's label, `#`, and the step's number along it, from 1. Steps along an earlier stroke's lines count too, so the numbers can have gaps. Labels never change afterward.
- Lists of lines that go by the input go by that stroke, and then by that number.
- Strokes and lines are looked up apart, so a stroke can have the same label as a line.
- A stroke is bent if it was run through a pin that isn't exactly on it. It stays bent whichever lines are erased.
- Erasing a line takes it from every stroke that runs along it. A stroke that has lost all its lines remains until it's erased itself.
- Erasing a stroke erases its remaining lines from start to end, apart from those that another remaining stroke runs along. Nothing is rejoined or straightened afterward.
- If several labels are repeated, the one that's named is the first to come a second time.

### Slivers
- A sliver is a bounded face whose area, without its holes, is under the limit. The smallest goes first, or the lowest id among equals.
- It merges with the face across its longest line, which may be the outside, another sliver or an island in it. Loose lines don't count, and lengths are compared exactly.
- Of equally long longest lines, it takes the one whose lesser end is least (by x, and then y), or if they share that end, the one whose other end is least. The outside counts like any other face.
- Every line between the two faces is erased, in the order of the input, and no other line is. A merged face that's still under the limit is a sliver too.
- Clearing erases no stroke, even one that it leaves with no lines.
