# Reviews

## 2027-01-07, at 94ad2c9
**No bug found.**

### What was tried
All of it went through a built program that imports the package.
- About 43,000 random drawings and sketches, each followed by seven erasures or clearings. After each step, every answer was compared with a separate model in exact fractions, written from the spec and the tickets. They had many ties, stars, nearly parallel strokes, islands, turned parcels, the ends of Int's range, and limits at and just over a face's area. None differed, and none panicked.
- Large shapes, up to 2 million lines: nested rings, strips, wheels, a spiral, and grids and lattices with huge coordinates. Each took seconds, apart from the gaps below. 160,000 turned parcels, each drawn whole, made 198,602 faces, and cleared to exactly 160,000 with no loose lines.
- Empty labels, and labels with `#`, NUL or two spellings of one letter. README.md's examples, the demo, and a release of a program that imports the package.

### Gaps for the owner to decide
README.md or NOTES.md names the first three, so they aren't counted as bugs.
1. **Strokes that run together can use up all the memory, with no refusal.** 10,000 strokes from (i,0) to (i+10000,0) took 12 s and 5.6 GB, for 19,999 lines. Retracing one wall from (0,0) to (100000,37000), with each end off by up to 2 in x and y, took 1.2 GB for 4,000 strokes. With 100,000 the program was killed, apparently for lack of memory.
2. **Many crossings that round to few pins take minutes.** A star of 40,000 strokes took 58 s. It doesn't take a single crowded point, as README.md suggests: 60,000 random strokes in a 100 by 100 square took 49 s, for 28,302 lines, and half as many took 11 s.
3. **The order of the input can decide who gains a sliver.** This is the open question in NOTES.md, and any rectangular gap has such a tie. Take the boxes (0,0) to (100,20) and (0,21) to (100,60), close the gap's two ends, and clear with a limit of 101. The areas are 2100 and 3900, or 2000 and 4000 with the lines in the reverse order.
4. **Clearing can take four times README.md's "about 3 s".** `ragged_room` in test/large_slivers.stet, with its wall made of 330,000 small triangles, has 990,234 lines, and took 12.5 s with a huge limit. That's still the ticket's "seconds, not minutes".

`to_float()` panics on a hand-built `Area` of 2^1023, as README.md says. No face comes near that.

## 2027-01-07, a second review, at aa64faa
**No bug found.**

### What was tried
This looked where the first review didn't: at long runs of changes, other builds, and other ways of calling the package. All of it went through programs that import it.
- 3,750 sketches of up to 1,200 strokes and 7,000 lines, each followed by up to 4,600 erasures and clearings, some of labels that were already gone. Every outcome was compared with a new exact model, and so was the whole report at seven points in each run, down to the rings' labels and `to_float()`. They included random walks, circles, diamonds that touch at corners, staggered hatching and turned parcels, many of them scaled up or moved to the ends of Int's range. None differed, and none panicked.
- The same comparison in a development build (127 sketches), as JavaScript (98) and as Wasm (30). None differed. No browser was tried.
- 28 large shapes of strokes, each timed again with x and y swapped. They included combs, rays from one point, contours, a subdivided plan, and grids at pitches of 2^32 and 2^54. Each took under 5 s to assemble, report, clear and erase, apart from two that are slow in the ways that README.md names. One of those is gap 2 below. Five shapes of a million lines took `assemble` 1 to 3 s.
- A sketch built as a constant, copies of one cleared in eight tasks, a copy kept for undo, face ids that were never given, and an importer's own test. `stet prove deps` passes in an importer, in 73 s.

### Gaps for the owner to decide
Neither breaks a rule, so they aren't counted as bugs. The first review's four gaps still stand.
1. **Rounding can make a face where the strokes enclose nothing.** README.md warns that a thin room can vanish, but not that one can appear. The strokes from (0,0) to (100000,10), to (14000,1) and to (26000,3) meet only at (0,0). They give a face of area 8,000, since the first is run through the ends of the other two, as the rule for cutting says it should be. 100,000 rays from (0,0) to random points within 100,000 in x and y gave 780 faces. Such a face is a hairline, but it can be long enough to be over a limit for slivers. `bent_strokes()` does list the stroke.
2. **Strokes that overlap along an upright wall are much slower than along a level one.** Draw a stroke between every two of 500 points, 10 apart in a row, which makes 124,750 strokes and 499 lines. They took 3.6 s to assemble along y = 0, and 76 s along x = 0. With 300 points it was 0.9 s and 7.9 s. The input is contrived, and README.md names overlapping strokes as slow, but not that their direction matters.
