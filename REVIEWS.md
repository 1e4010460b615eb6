# Reviews

## 2027-01-07, at 94ad2c9
**No bug found.**

### What was tried
All of it went through a built program that imports the package.
- About 43,000 random drawings and sketches, each followed by seven erasures or clearings. After each step, every answer was compared with a separate model in exact fractions, written from the spec and the tickets. They had many ties, stars, nearly parallel strokes, islands, turned parcels, the ends of Int's range, and limits at and just over a face's area. None differed, and none panicked.
- Large shapes, up to 2 million lines: nested rings, strips, wheels, a spiral, and grids and lattices with huge coordinates. Each took seconds, apart from the gaps below. 160,000 turned parcels, each drawn whole, made 198,602 faces, and cleared to exactly 160,000 with no loose lines.
- Empty labels, and labels with `#`, NUL or two spellings of one letter. README.md's examples, the demo, and a release of a program that imports the package.

### Gaps for the owner to decide
README.md or NOTES.md names the first three, so they aren't counted as bugs.
1. **Strokes that run together can use up all the memory, with no refusal.** 10,000 strokes from (i,0) to (i+10000,0) took 12 s and 5.6 GB, for 19,999 lines. Retracing one wall from (0,0) to (100000,37000), with each end off by up to 2 in x and y, took 1.2 GB for 4,000 strokes. With 100,000 the program was killed, apparently for lack of memory.
2. **Many crossings that round to few pins take minutes.** A star of 40,000 strokes took 58 s. It doesn't take a single crowded point, as README.md suggests: 60,000 random strokes in a 100 by 100 square took 49 s, for 28,302 lines, and half as many took 11 s.
3. **The order of the input can decide who gains a sliver.** This is the open question in NOTES.md, and any rectangular gap has such a tie. Take the boxes (0,0) to (100,20) and (0,21) to (100,60), close the gap's two ends, and clear with a limit of 101. The areas are 2100 and 3900, or 2000 and 4000 with the lines in the reverse order.
4. **Clearing can take four times README.md's "about 3 s".** `ragged_room` in test/large_slivers.stet, with its wall made of 330,000 small triangles, has 990,234 lines, and took 12.5 s with a huge limit. That's still the ticket's "seconds, not minutes".

`to_float()` panics on a hand-built `Area` of 2^1023, as README.md says. No face comes near that.
