# faces
This Stet package turns a heap of line segments, such as a floor plan or a parcel drawing, into the faces that they enclose. It says which face is on each side of every line, gives each face's outline, holes, area and neighbors, and merges faces when you erase a line.

It takes either lines that meet only at their ends, or [strokes](#strokes), which may cross and overlap as people draw them. It can also clear away [slivers](#slivers), which are faces too small to be real.

## Finding the faces
Add the package to your program, with this folder's path for DIR:

    stet add DIR plans/faces

Then give your segments to `assemble`, and ask the drawing about them. This is a room with a diagonal and a dangling stub:

```stet
import plans/faces { Point, Segment }

fn main() {
  (a, b) = (Point { x: 0, y: 0 }, Point { x: 5, y: 0 })
  (c, d) = (Point { x: 5, y: 3 }, Point { x: 0, y: 3 })
  var drawing = faces.assemble([
    Segment { label: "south", from: a, to: b },
    Segment { label: "north", from: d, to: c },
    Segment { label: "diagonal", from: a, to: c },
    Segment { label: "east", from: b, to: c },
    Segment { label: "west", from: a, to: d },
    Segment { label: "stub", from: c, to: Point { x: 7, y: 3 } },
  ])

  if drawing.sides("diagonal") is some(sides) {
    Console.print("left {sides.left}, right {sides.right}")  // left 2, right 1
  }

  Console.print(drawing.loose_lines().join(", "))  // stub

  _ = drawing.erase("diagonal")
  for face in drawing.faces() {
    area = face.area else continue  // The outside has none.
    Console.print("face {face.id} has area {area}")  // face 1 has area 15
  }
}
```

For a longer example, with an island, run `stet run demo/main.stet`.

## What's proved
These rules hold for any number of lines and any coordinates, with two gaps that they all share:
- They're about calls that return. That no call panics is only tested.
- To the proofs, a face is just an id on the sides of some lines. That each face is exactly one region of the plane, with the right outline and holes, is only tested.

These are proved of a drawing:
- **Refusals.** `assemble` accepts segments exactly when their labels differ, each has some length, and no two share a point other than an end of both. Otherwise it fails with a `Flaw` that's true of the lines that it names, down to the kind of clash and which line came first. A repeated label or a line with no length is reported before any clash.
- **Sides.** Every line has one face on each side, and those faces exist, whichever other lines are erased later. A line is listed as *loose* exactly when its two faces are the same.
- **Islands.** `assemble` puts an island in the face that's straight below its westmost corner, with no line in between. That this is the smallest face around it is only tested.
- **Counts.** The counts of segments and junctions are right, as assembled and after any erasures. So is the count of connected pieces, and bounded faces number segments minus junctions plus pieces, but those two rest on a check that `assemble` makes on every call.
- **Areas.** As assembled, a bounded face's area is exactly what the lines beside it enclose, by the shoelace formula.
- **Reports.** `faces()` has each face once. A face's neighbors and loose lines have just the lines that `sides` puts there, and its area is the one that `area` gives. Faces and neighbors are in the order of their ids, and holes in the order of their corners.
- **Erasing.** Erasing a line removes it, and merges its two faces if they differ. The outside keeps its id, or else the larger face does, or the lower id in a tie. A bounded merged face has the sum of the two areas. Every other line keeps its faces, apart from that merge, and every other face keeps its id and its area. An unknown label is refused, and changes nothing.
- **Clearing slivers.** Clearing always ends, and leaves no bounded face under the limit. If there was none, nothing changes and no line is listed. A bounded face that was at or over the limit keeps its id and doesn't shrink, so no two of those end up as one. The total bounded area is as before, less what the outside absorbed. Just the listed lines are gone, and the others keep their ends and their faces, apart from the listed merges.
- **Which face gains a sliver** is only partly proved. The searches for the smallest sliver, its longest line and the lines between two faces are each exact, even in a tie. That clearing follows [its three steps](#slivers), and erases no other line, is only tested.

Strokes are cut into lines, and their drawing is made and changed only through those calls, so the same rules hold of it. These are also proved of strokes:
- **Refusals.** `assemble_strokes` fails exactly when a label is repeated, and names such a label.
- **Chains.** As assembled, each stroke with length is one unbroken chain of lines from its start to its end, and each junction on it is within half a unit of the stroke, in x and y. A stroke with no length has no lines.
- **Where strokes join** is only partly proved. Each crossing that's found is rounded exactly, and it's decided exactly whether a stroke rounds to a given [pin](#strokes). That a stroke goes through every pin that it should, in order, is only tested, so the same goes for closing a room whose wall stops just short.
- **Tracing.** `stroke` answers for just the remaining strokes. It gives their remaining lines, with the faces on the left and right as seen along the stroke. `line` answers for just the remaining lines. It gives their ends, and just the remaining strokes that run along them.
- **Erasing.** Erasing a line takes it from every stroke, and leaves their other lines. Erasing a stroke removes and lists just those of its lines that no other remaining stroke has, and leaves every other stroke its lines. An unknown label is refused, and changes nothing.
- **Clearing slivers.** Every stroke remains, and loses just the listed lines.

The claims are on the `Drawing` type in faces.stet, on the calls in the files beside it, and in src/rounding.stet. Their terms are defined in terms.stet and src/counts.stet. A program that imports the package proves some of them again, which takes about a minute the first time.

## What's checked on every call
A call panics if one of these checks fails.
- `assemble` checks that bounded faces number segments minus junctions plus pieces. It's proved to miss no piece, and this check rules out counting one twice.
- `assemble_strokes` checks that the lines that it has cut meet only at their ends.
- `face` checks that a bounded face has exactly one outline, and that the outside has none.
- `erase` checks that a line between two faces has other lines at both ends.
- `area` and `clear_slivers` check that a bounded face's area is positive. `clear_slivers` also checks that a sliver has a line that isn't loose.

## What's only tested
Besides the gaps named above, these are only tested:
- Outlines and holes are simple polygons, which give their face's area.
- Faces are numbered as NOTES.md says. Where the lines lie, and the faces' ids and areas, don't depend on the order, direction or labels of the input. That holds as assembled, and after clearing slivers, so two exports of one plan clear alike.
- Lists of labels are in the order of the input, with no repeats.
- Areas and failures print as they should, and `to_float()` gives the nearest float.
- The pins are just the strokes' ends and their rounded crossings, the lines have the right labels and directions, and the right strokes are bent.
- `erase_stroke` and `clear_slivers` list their lines in the right order, each with the right outcome.
- `face` allocates nothing for lines that were erased, and erasing every line allocates no more than assembling did.

Random drawings, strokes and clearings are compared with slow models, which flood the plane, try every pair of strokes and look through every face at each step. Most inputs are small, and a few have over a thousand junctions. Other tests shuffle and flip the input, use the ends of Int's range, and try every three segments on a small grid.

The scripts in test/ assemble 200,000 segments and a million strokes, and clear a million lines. One checks that strokes which overlap along upright walls take at most twice as long as with x and y swapped. slow/import.sh, which you run by hand, runs and proves this page's examples from another project.

## Drawings
Coordinates can be any Int, with y pointing up, and `assemble` rounds nothing. It refuses a wall that another meets partway along, so split that wall or use [strokes](#strokes). It returns a `Drawing`, which has these calls:
- `sides(label)` gives the ids of the faces on a line's `left` and `right`, as seen from its `from` end.
- `loose_lines()` lists the lines that dangle, or that tie an island to something else.
- `face(id)` gives a face's `area`, `outline`, `holes`, `loose_lines` and `neighbors`, each with the lines that they share. Outlines run counterclockwise and holes clockwise, and neither has loose lines in it.
- `faces()` gives every face. It begins with the outside, whose id is `faces.outside`, and which has no area or outline.
- `area(id)` and `has_face(id)` answer quickly, without tracing the face.
- `segment_count()`, `bounded_face_count()`, `junction_count` and `piece_count` give the counts as they are now.
- `erase(label)` removes a line. It returns `:merged(Merge { kept, absorbed })`, or `:loose(face)` if the line separated nothing, or fails with `UnknownLine`.

An `Area` prints exactly, as in `7.5`, and has `doubled` for exact arithmetic. It also has `to_float()`, which panics on an area of about 2^1023 or more. You'd have to build one that large yourself.

## Strokes
`assemble_strokes` takes segments that may cross, overlap, repeat or end anywhere, and cuts them into lines. It returns a `Sketch`, or fails with `RepeatedStroke`.

```stet
import plans/faces { Point, Segment }

fn stroke(label: Str, from: (Int, Int), to: (Int, Int)) -> Segment {
  Segment { label, from: Point { x: from.0, y: from.1 }, to: Point { x: to.0, y: to.1 } }
}

fn main() {
  var sketch = faces.assemble_strokes([
    stroke("base", (0, 0), (100, 0)),
    stroke("east", (100, 0), (100, 51)),
    stroke("road", (0, 40), (100, 51)),
    stroke("west", (0, 0), (0, 40)),
    stroke("lot line", (30, 0), (30, 43)),  // This stops 0.3 short of the road.
  ])

  Console.print("bent: {sketch.bent_strokes().join(", ")}")  // bent: road
  if sketch.stroke("road") is some(steps) {
    Console.print(steps.map(step => step.line).join(", "))  // road#1, road#2
  }

  Console.print("{sketch.drawing.bounded_face_count()} lots")  // 2 lots
  _ = sketch.erase_stroke("lot line")
  Console.print("{sketch.drawing.bounded_face_count()} lot")  // 1 lot
}
```

The *pins* are the strokes' ends, and the points where two strokes cross, rounded to the nearest whole x and y with halves going up. A stroke is run through every pin that some point of it rounds to, and is *bent* if such a pin isn't exactly on it. Each step from pin to pin is a line. Strokes that take the same step share one line, which has the direction and the label of the earliest, as in `road#2` for that stroke's second step.

A `Sketch` has these calls:
- `drawing` is the `Drawing` of its lines, as it is now. You can read it, but erase through the sketch.
- `stroke(label)` gives a `Step` for each of a stroke's lines, from its start to its end, with the `line`'s label and its `sides`.
- `line(label)` gives a line's `from`, `to` and `strokes`. Both calls return none for an unknown or erased label.
- `bent_strokes()` lists the remaining strokes that are bent.
- `erase(label)` erases a line, as a drawing does.
- `erase_stroke(label)` erases a stroke. It returns the `label` and `outcome` of each line that went with it, from start to end, or fails with `UnknownStroke`.

Nothing is moved, rejoined or relabeled after an erasure, so a line that ended on an erased one can be left loose.

Rounding can change your faces in three ways.

**Small details can collapse.** A stroke can move by half a unit in x and in y, so a thin room can vanish, and two walls can become one. Choose fine units, such as millimeters and not meters.

**Two rooms can become one.** When a plan is turned off the axes and rounded, a wall can stop over half a unit short of another, and a gap that wide stays open. Only 67 of 200 trial plans kept all 16 of their rooms. With each inner wall drawn 2 units past its ends, all 200 did. Walls drawn like that leave loose stubs.

**A hairline face can appear where the strokes enclose nothing.** The strokes from (0, 0) to (100000, 10), to (14000, 1) and to (26000, 3) meet only at (0, 0). But the first passes within half a unit of the others' ends, so it's run through them, which makes a face of area 8,000. That can be over your limit for slivers, and then clearing leaves it. Look for the cause in `bent_strokes()`, which here lists the first stroke.

## Slivers
Where parcels are each drawn whole, their shared edges rarely agree to the unit, and hairline faces appear between them. A *sliver* is a bounded face whose area is under a limit that you choose, and `clear_slivers(limit)` clears those from a `Drawing` or a `Sketch`. It returns each erased line's `label` and `outcome`, in the order erased. The limit is an `Area`, which you build from twice its value, so that halves are exact.

```stet
import big
import plans/faces { Area, Point, Segment }

fn parcel(name: Str, corners: [(Int, Int)]) -> List<Segment> {
  points = corners.map(((x, y)) => Point { x, y })
  List.filled_by(points.size, at => {
    Segment { label: "{name} {at + 1}", from: points[at], to: points[(at + 1) % points.size] }
  })
}

fn main() {
  south = parcel("south", [(0, 0), (100, 0), (100, 20), (0, 20)])
  north = parcel("north", [(0, 20), (40, 21), (100, 20), (100, 60), (0, 60)])
  var sketch = faces.assemble_strokes(south + north)
  Console.print("{sketch.drawing.bounded_face_count()} faces")  // 3 faces

  limit = Area { doubled: big.Nat.from_u64(201) }  // This is an area of 100.5.
  for line in sketch.clear_slivers(limit) {
    Console.print("erased {line.label}")  // erased south 3#1
  }

  Console.print("{sketch.drawing.bounded_face_count()} faces")  // 2 faces
}
```

While there's a sliver, the call takes these three steps:
1. It takes the smallest, or the lowest id among equals.
2. It finds the longest line between that and another face. Of equally long lines it takes the one whose lesser end is least, or if they share that end, the one whose other end is least. Points are compared by x, and then by y.
3. It erases every line between those two faces, in the order of the input. The other face may be the outside, or another sliver. If the merged face is still under the limit, it's a sliver too.

**A real face that's under the limit goes too.** Only its area counts, and not its shape, so choose a limit no larger than your smallest real face. A whole grid of equal slivers can go to the outside, one cell after another.

## Time and memory
These figures were measured by hand.

A million segments take about a second to assemble, and about as long to report in full or to erase one by one. A program that did all three peaked at 800 MB.

A million lines usually take up to about 5 s to clear, with limits from 1 to 2^200. A large room that merges over and over can take longer. `ragged_room` in test/large_slivers.stet, with its wall made of 330,000 small triangles, takes about 10 s with a limit of 2^200.

Ordinary strokes take these times to assemble, and the largest of them took about 1.1 GB.

| Strokes | Lines | Time |
|-|-|-|
| 1,000 crossing 1,000 others, upright or slanted | 2 million | 3 to 4 s |
| A million short ones, as small crosses | 2 million | 5 s |
| A million short ones, scattered at random | 1.4 million | 7 to 12 s |
| 100,000 long, parallel, slanted ones | 100,000 | 0.3 s, or 2 s if their ends are staggered |

Two kinds of input cost far more than their number of lines suggests, and both can grow with the square of the number of strokes.

**Strokes that run together can use up all the memory.** Where strokes overlap or run less than a unit apart, they share lines, but each step of each stroke still takes about 57 bytes. Nothing is refused for its size, so too many steps end the program, with no failure that you can catch. 8 GB holds about 140 million steps.

| Strokes | Lines | Steps | Memory | Time |
|-|-|-|-|-|
| 10,000, from (i, 0) to (i + 10000, 0) | 19,999 | 100 million | 5.7 GB | 13 s |
| 4,000 retracings of (0, 0) to (100000, 37000), each end off by up to 2 in x and y | 41,000 | 21 million | 1.2 GB | 2.5 s |

**The time grows with the number of pairs of strokes that cross, wherever they do.** It's about a second for every 10 million pairs, however few pins they round to. Huge coordinates are slower: at about 2^52, a second covers 1.6 million pairs. Strokes that only end at one point are quick.

| Strokes | Lines | Pairs that cross | Time |
|-|-|-|-|
| 30,000 with random ends in a 100 by 100 square | 26,000 | 104 million | 12 s |
| 60,000 in the same square | 28,000 | 416 million | 48 s |
| A star of 10,000 through one point | 20,000 | 50 million | 4 s |
