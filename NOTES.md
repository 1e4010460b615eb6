# Notes

## Open questions about the spec
- **What if segments don't meet only at their ends?** SPEC.md takes it as given. Such a drawing is refused, and the failure names two segments at fault. Nothing is split or snapped.
- **What is "loose"?** SPEC.md speaks of lines that dangle, but defines a loose line as one with the same face on both sides. The definition is followed, so a line that ties an island to a wall is loose too.
- **Can a loose line be erased?** SPEC.md only speaks of erasing to merge. It can, and no faces merge.

## Rules that must always hold
1. Every line has exactly one face on each side, counting the outside, and is reported as loose just when both are the same.
2. An island belongs to the smallest face that surrounds it.
3. Bounded faces always number segments minus junctions plus connected pieces.
4. A face's area is exactly what its outline encloses, less its holes, however large the coordinates.
5. Erasing a line merges the faces on its two sides and no others, and their areas add up.
6. Lines that cross, overlap or end partway along another are refused, and never give wrong faces.
7. The faces don't depend on the order of the lines, or on which way each was drawn.
