# faces
A Stet package that turns a heap of line segments, such as a floor plan or a parcel drawing, into the faces that they enclose. It says which face is on each side of every line, gives each face's outline, holes, area and neighbors, lists the loose lines, and merges faces when you erase a line. It takes either lines that meet only at their ends, or [strokes as people draw them](#strokes), and can [clear away slivers](#slivers).

Add it to your program, with this folder's path for DIR:

    stet add DIR plans/faces

```stet
import plans/faces { Point, Segment }

fn main() {
  (a, b) = (Point { x: 0, y: 0 }, Point { x: 5, y: 0 })
  (c, d) = (Point { x: 5, y: 3 }, Point { x: 0, y: 3 })
  var drawing = faces.assemble([
    Segment { label: "south", from: a, to: b },
    Segment { label: "north", from: d, to: c },
    Segment { label: "diagonal", from: a, to: c },
    Segment { label: "east", from: b, to: c },
    Segment { label: "west", from: a, to: d },
    Segment { label: "stub", from: c, to: Point { x: 7, y: 3 } },
  ])

  if drawing.sides("diagonal") is some(sides) {
    Console.print("left {sides.left}, right {sides.right}")  // left 2, right 1
  }

  Console.print(drawing.loose_lines().join(", "))  // stub

  _ = drawing.erase("diagonal")
  for face in drawing.faces() {
    area = face.area else continue  // The outside has none.
    Console.print("face {face.id} has area {area}")  // face 1 has area 15
  }
}
```

demo/main.stet is a longer example, with an island. To build and run it:

    stet run demo/main.stet

## Calls
| Call | What it does |
|-|-|
| `assemble(segments)` | Returns a `Drawing`. It fails with a `Flaw`, which names the lines at fault, if a label is repeated, a line has no length, or two lines cross, overlap or meet partway along one of them. So split a wall where another meets it, or use `assemble_strokes`. |
| `sides(label)` | The ids of the faces on a line's `left` and `right`, as seen from its `from` end with y pointing up. |
| `loose_lines()` | The lines with the same face on both sides: those that dangle, and those that tie an island to something else. |
| `face(id)`, `faces()` | A face's `area`, `outline`, `holes`, `neighbors` (with the lines that they share) and `loose_lines`. `faces()` begins with the outside, whose id is `faces.outside`, and which has no area or outline. |
| `area(id)`, `has_face(id)` | Quick answers that don't trace the face. |
| `erase(label)` | Removes a line, and returns `:merged(Merge { kept, absorbed })`, or `:loose(face)` if it separated nothing. The outside keeps its id, or else the larger face does, and no other id changes. It fails with `UnknownLine` if there's no such line. |
| `clear_slivers(limit)` | Merges away every bounded face whose area is under the limit. See [Slivers](#slivers). |
| `segment_count()`, `bounded_face_count()`, `junction_count`, `piece_count` | The counts, as they are now. |

Coordinates can be any Int, and `assemble` rounds nothing. An `Area` prints exactly, as in `7.5`, and has `to_float()`, and `doubled` for exact arithmetic. Outlines and holes are simple polygons with no loose lines in them. Outlines run counterclockwise, and holes clockwise.

A million segments take about a second to assemble, and about as long to report in full or to erase one by one. A program that did all three peaked at 800 MB.

## Strokes
`assemble_strokes` takes segments that may cross, overlap, repeat or end anywhere, and cuts them into lines. It returns a `Sketch`, whose `drawing` answers all the questions above.

```stet
import plans/faces { Point, Segment }

fn stroke(label: Str, from: (Int, Int), to: (Int, Int)) -> Segment {
  Segment { label, from: Point { x: from.0, y: from.1 }, to: Point { x: to.0, y: to.1 } }
}

fn main() {
  var sketch = faces.assemble_strokes([
    stroke("base", (0, 0), (100, 0)),
    stroke("east", (100, 0), (100, 51)),
    stroke("road", (0, 40), (100, 51)),
    stroke("west", (0, 0), (0, 40)),
    stroke("lot line", (30, 0), (30, 43)),  // This stops 0.3 short of the road.
  ])

  Console.print("bent: {sketch.bent_strokes().join(", ")}")  // bent: road
  if sketch.stroke("road") is some(steps) {
    Console.print(steps.map(step => step.line).join(", "))  // road#1, road#2
  }

  Console.print("{sketch.drawing.bounded_face_count()} lots")  // 2 lots
  _ = sketch.erase_stroke("lot line")
  Console.print("{sketch.drawing.bounded_face_count()} lot")  // 1 lot
}
```

The *pins* are the strokes' ends, and the points where two strokes cross, rounded to the nearest whole x and y with halves going up. A stroke is run through every pin that some point of it rounds to, and each step from pin to pin is a line. Strokes that take the same step share one line, which has the direction and the label of the earliest, as in `road#2` for that stroke's second step. A stroke with no length has no lines.

**Choose fine units,** such as millimeters and not meters. A stroke can move by half a unit in x and in y, so detail smaller than a unit can collapse: a thin room can vanish, and two walls can become one. Wider gaps stay open.

**A hairline face can also appear where the strokes enclose nothing.** The strokes from (0, 0) to (100000, 10), to (14000, 1) and to (26000, 3) meet only at (0, 0). But the first passes within half a unit of the others' ends, so it's run through them, which makes a face of area 8,000. A long hairline like that can be over your limit for [slivers](#slivers), and then clearing leaves it. `bent_strokes()` is where to look for the cause, and here it lists the first stroke.

| Call | What it does |
|-|-|
| `assemble_strokes(strokes)` | Returns a `Sketch`. It fails only if a label is repeated, with a `RepeatedStroke` that names it. |
| `drawing` | The `Drawing` of the lines, as it is now. You can read it, but erase through the sketch. |
| `stroke(label)` | A stroke's remaining lines from its start to its end. Each `Step` has the `line`'s label, and its `sides` as seen along this stroke. |
| `line(label)` | A line's `from` and `to`, and the remaining `strokes` that run along it, in the order of the input. |
| `bent_strokes()` | The remaining strokes that were run through a pin that isn't exactly on them, in the order of the input. |
| `erase(label)` | Erases a line as a `Drawing` does, and takes it from every stroke. |
| `erase_stroke(label)` | Erases a stroke, and those of its lines that no other remaining stroke runs along. It returns each one's `label` and `outcome`, from start to end, or fails with `UnknownStroke`. |
| `clear_slivers(limit)` | Clears slivers as a `Drawing` does, and takes each erased line from every stroke. No stroke is erased, even one that's left with no lines. |

`stroke` and `line` return none for an unknown or erased label. Nothing is rejoined, straightened or relabeled after an erasure.

| Strokes | Lines | Time to assemble |
|-|-|-|
| 1,000 crossing 1,000 others, upright or slanted | 2 million | 3 to 4 s |
| A million short ones, as small crosses | 2 million | 5 s |
| A million short ones, scattered at random | 1.4 million | 7 to 12 s |
| 100,000 long, parallel, slanted ones | 100,000 | 0.3 s, or 2 s if their ends are staggered |

The largest took about 1.1 GB. Two kinds of input cost far more than their number of lines suggests, and both can grow with the square of the number of strokes.

**Strokes that run together can use up all the memory.** Where strokes overlap or run less than a unit apart, they share lines, but each step of each stroke still takes about 57 bytes. Nothing is refused for its size, so too many steps end the program, with no failure that you can catch. 8 GB holds about 140 million steps.

| Strokes | Lines | Steps | Memory | Time |
|-|-|-|-|-|
| 10,000, from (i, 0) to (i + 10000, 0) | 19,999 | 100 million | 5.7 GB | 13 s |
| 4,000 retracings of (0, 0) to (100000, 37000), each end off by up to 2 in x and y | 41,000 | 21 million | 1.2 GB | 2.5 s |

**The time grows with the number of pairs of strokes that cross, wherever they do.** It's about a second for every 10 million pairs, however few pins they round to. Huge coordinates are slower: at about 2^52, a second covers 1.6 million pairs. Strokes that only end at one point are quick.

| Strokes | Lines | Pairs that cross | Time |
|-|-|-|-|
| 30,000 with random ends in a 100 by 100 square | 26,000 | 104 million | 12 s |
| 60,000 in the same square | 28,000 | 416 million | 48 s |
| A star of 10,000 through one point | 20,000 | 50 million | 4 s |

## Slivers
Where parcels are each drawn whole, their shared edges rarely agree to the unit, and hairline faces appear between them. `clear_slivers(limit)` clears those from a `Drawing` or a `Sketch`. A *sliver* is a bounded face whose area is under the limit. The limit is an `Area`, which you build from twice its value, so that halves are exact.

```stet
import big
import plans/faces { Area, Point, Segment }

fn parcel(name: Str, corners: [(Int, Int)]) -> List<Segment> {
  points = corners.map(((x, y)) => Point { x, y })
  List.filled_by(points.size, at => {
    Segment { label: "{name} {at + 1}", from: points[at], to: points[(at + 1) % points.size] }
  })
}

fn main() {
  south = parcel("south", [(0, 0), (100, 0), (100, 20), (0, 20)])
  north = parcel("north", [(0, 20), (40, 21), (100, 20), (100, 60), (0, 60)])
  var sketch = faces.assemble_strokes(south + north)
  Console.print("{sketch.drawing.bounded_face_count()} faces")  // 3 faces

  limit = Area { doubled: big.Nat.from_u64(201) }  // This is an area of 100.5.
  for line in sketch.clear_slivers(limit) {
    Console.print("erased {line.label}")  // erased south 3#1
  }

  Console.print("{sketch.drawing.bounded_face_count()} faces")  // 2 faces
}
```

**A real face that's under the limit goes too.** Only its area counts, and not its shape, so choose a limit no larger than your smallest real face. A whole grid of equal slivers can go to the outside, one cell after another.

While there's a sliver, the call:
1. Takes the smallest, or the lowest id among equals.
2. Finds the longest line between it and another face. Of equally long lines it takes the one whose lesser end is least, or if they share that end, the one whose other end is least. Points are compared by x, and then by y.
3. Erases every line between those two faces, in the order of the input. The other face may be the outside, or another sliver. If the merged face is still under the limit, it's a sliver too.

It never fails, and returns each erased line's `label` and `outcome`, in the order erased. Nothing is moved or rejoined, so a line that ended on an erased one can be left loose.

Two exports of one plan clear alike. When a drawing is assembled and then cleared, where the remaining lines lie, and the faces' ids and areas, don't depend on the order, direction or labels of its lines or strokes.

A million lines take up to about 5 s to clear, in grids, fans, rooms full of specks, and rooms that merge over and over, with limits from 1 to 2^200.

## What's proved
These hold for any number of lines and any coordinates, with two gaps that they all share:
- They're about calls that return. That no call panics is only tested.
- To the proofs, a face is just an id on the sides of some lines. That each face is exactly one region of the plane, with the right `outline` and `holes`, is only tested.

These are proved of a drawing:
- **Refusals.** `assemble` accepts a drawing exactly when its labels differ, each line has some length, and no two lines share a point other than an end of both. A `Flaw` is true of the lines that it names, down to the kind of clash and which line came first. A clash is only reported if no label is repeated and every line has some length.
- **Sides.** Every line has one face on each side, and those faces exist, whichever other lines are erased later. `loose_lines()` lists a line exactly when its two faces are the same.
- **Islands.** An island belongs to the smallest face around it. What's proved is that `assemble` puts it in the face that's straight below its westmost corner, with no line in between. That this is the smallest face around it is only tested.
- **Counts.** `segment_count()` and `junction_count` are right, as assembled and after any erasures. So is `piece_count`, and bounded faces number segments minus junctions plus pieces, but those two rest on a check that `assemble` makes on every call.
- **Areas.** As assembled, a bounded face's area is exactly what the lines beside it enclose, by the shoelace formula.
- **Reports.** `faces()` has each face once, in the order of their ids. A face's `neighbors` and `loose_lines` have just the lines that `sides` puts there, and its `area` is the one that `area(id)` gives. Neighbors are in the order of their ids, and holes in the order of their corners.
- **Erasing.** Erasing a line removes it, and merges its two faces if they differ. The outside keeps its id, or else the larger face does, or the lower id in a tie. Every other line keeps its faces, apart from that merge, and every other face keeps its id and its area. A bounded merged face has the sum of the two areas. An unknown label is refused, and changes nothing.
- **Clearing slivers.** It always ends, and leaves no bounded face under the limit. If there was none, nothing changes and the list is empty. A bounded face that was at or over the limit keeps its id and doesn't shrink, so no two of those end up as one. The total bounded area is as before, less what the outside absorbed. Just the listed lines are gone, and the others keep their ends and their faces, apart from the listed merges.
- **Which face gains a sliver** is only partly proved. The searches for the smallest sliver, its longest line and the lines between two faces are each exact, even in a tie. That clearing follows the three steps above, and erases no other line, is only tested.

A sketch makes and changes its drawing only through those calls, so the same rules hold of the lines that it cuts. These are proved of strokes:
- **Refusals.** `assemble_strokes` fails exactly when a label is repeated, and names such a label.
- **Chains.** As assembled, each stroke with length is one unbroken chain of lines from its start to its end, and each junction on it is within half a unit of the stroke, in x and y. A stroke with no length has no lines.
- **Where strokes join** is only partly proved. Each crossing that's found is rounded exactly, and it's decided exactly whether a stroke rounds to a given pin. That a stroke goes through every pin that it should, in order, is only tested, so the same goes for closing a room whose wall stops just short.
- **Tracing.** `stroke` answers for just the remaining strokes. It gives their remaining lines, with the faces on the left and right as seen along the stroke. `line` gives a line's ends, and just the remaining strokes that run along it.
- **Erasing.** Erasing a line takes it from every stroke, and leaves their other lines. Erasing a stroke removes and lists just the lines that no other remaining stroke has, and leaves every other stroke its lines. An unknown label is refused, and changes nothing.
- **Clearing slivers.** Every stroke remains, and loses just the listed lines.

The claims are in faces.stet, sketch.stet, slivers.stet and src/rounding.stet, and src/counts.stet defines a junction and a piece. A program that imports the package proves some of them again, which takes about a minute the first time.

## What's checked on every call
- `assemble` checks that bounded faces number segments minus junctions plus pieces, and would panic if they didn't. It's proved to miss no piece, and this check rules out counting one twice.
- `assemble_strokes` checks that the lines that it has cut meet only at their ends, by giving them to `assemble`, and would panic if they didn't.
- `face` checks that a bounded face has exactly one outline, and that the outside has none.
- `area` checks that a bounded face's area is positive, and `erase` that a line between two faces has other lines at both ends.
- `clear_slivers` checks that each bounded face's area is positive, and that a sliver has a line that isn't loose.

## What's only tested
- That no call panics, so that a good drawing really gets its faces, strokes with different labels really are accepted, and clearing slivers never fails. `to_float()` does panic on an `Area` of about 2^1023 or more, which you'd have to build yourself.
- That a face's `outline` and `holes` are simple polygons which give its area.
- How faces are numbered, and that they don't depend on the order or the direction of the lines.
- That lists of labels are in the order of the input with no repeats, how areas and failures print, and that `to_float()` gives the nearest float.
- That the pins are just the ends and the rounded crossings, and that the lines and faces don't depend on the strokes' order or direction.
- The labels and directions of a sketch's lines, which strokes are bent, and the order and the outcomes in what `erase_stroke` returns.
- That the lines and faces left by clearing don't depend on the input's order, directions or labels.
- The order of what `clear_slivers` returns, and that each line in it has the right `outcome`.
- That `face` allocates nothing for lines that were erased, and that erasing every line allocates no more than assembling did. The times and the memory above were measured by hand.

Random drawings are compared, as assembled and as their lines are erased, with a slow model that floods the plane and walks no loops. Most are small, and a few have over a thousand junctions. Other tests shuffle and flip the lines, use the ends of Int's range, squash drawings to slivers, and try every three segments on a 3 by 3 grid. test/large.stet checks every line's faces, every ring and the counts in drawings of 200,000 segments, and hides clashes in one.

Random strokes, up to the ends of Int's range, are compared as assembled and after each erasure with a slow model that tries every pair and every pin. Every three strokes on a 4 by 3 grid are assembled. test/large_strokes.stet checks the counts in heaps of up to a million strokes, and prints their times. test/upright_walls.stet checks that strokes which overlap along upright walls take at most twice as long as with x and y swapped.

Slivers are cleared from random drawings and strokes, with limits at and just over their faces' areas, and compared with a slow model that looks through every face and line at each step. They're also shuffled, flipped and relabeled, and have to clear alike. test/large_slivers.stet clears drawings of a million lines, and prints their times.

slow/import.sh, which you run by hand, runs and proves the examples above from another project.
