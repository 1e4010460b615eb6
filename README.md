# faces
A Stet package that turns a heap of line segments, such as a floor plan or a parcel drawing, into the faces that they enclose. It says which face is on each side of every line, gives each face's outline, holes, area and neighbors, lists the loose lines, and merges faces when you erase a line.

Add it to your program, with this folder's path for DIR:

    stet add DIR plans/faces

```stet
import plans/faces { Point, Segment }

fn main() {
  (a, b) = (Point { x: 0, y: 0 }, Point { x: 5, y: 0 })
  (c, d) = (Point { x: 5, y: 3 }, Point { x: 0, y: 3 })
  var drawing = faces.assemble([
    Segment { label: "south", from: a, to: b },
    Segment { label: "north", from: d, to: c },
    Segment { label: "diagonal", from: a, to: c },
    Segment { label: "east", from: b, to: c },
    Segment { label: "west", from: a, to: d },
    Segment { label: "stub", from: c, to: Point { x: 7, y: 3 } },
  ])

  if drawing.sides("diagonal") is some(sides) {
    Console.print("left {sides.left}, right {sides.right}")  // left 2, right 1
  }

  Console.print(drawing.loose_lines().join(", "))  // stub

  _ = drawing.erase("diagonal")
  for face in drawing.faces() {
    area = face.area else continue  // The outside has none.
    Console.print("face {face.id} has area {area}")  // face 1 has area 15
  }
}
```

demo/main.stet is a longer example, with an island. To build and run it:

    stet run demo/main.stet

## Calls
| Call | What it does |
|-|-|
| `assemble(segments)` | Returns a `Drawing`. It fails with a `Flaw`, which names the lines at fault, if a label is repeated, a line has no length, or two lines cross, overlap or meet partway along one of them. So split a wall where another meets it. |
| `sides(label)` | The ids of the faces on a line's `left` and `right`, as seen from its `from` end with y pointing up. |
| `loose_lines()` | The lines with the same face on both sides: those that dangle, and those that tie an island to something else. |
| `face(id)`, `faces()` | A face's `area`, `outline`, `holes`, `neighbors` (with the lines that they share) and `loose_lines`. `faces()` begins with the outside, whose id is `faces.outside`, and which has no area or outline. |
| `area(id)`, `has_face(id)` | Quick answers that don't trace the face. |
| `erase(label)` | Removes a line, and returns `:merged(Merge { kept, absorbed })`, or `:loose(face)` if it separated nothing. The outside keeps its id, or else the larger face does, and no other id changes. It fails with `UnknownLine` if there's no such line. |
| `segment_count()`, `bounded_face_count()`, `junction_count`, `piece_count` | The counts, as they are now. |

Coordinates can be any Int, and nothing is rounded. An `Area` prints exactly, as in `7.5`, and has `to_float()`, and `doubled` for exact arithmetic. Outlines and holes are simple polygons with no loose lines in them. Outlines run counterclockwise, and holes clockwise.

A million segments take about a second to assemble, and about as long to report in full or to erase one by one. A program that did all three peaked at 800 MB.

## What's proved
These hold for any number of lines and any coordinates. They're about calls that return, and don't rule out a panic.
- **Refusals.** `assemble` accepts a drawing exactly when its labels differ, each line has some length, and no two lines share a point other than an end of both. A `Flaw` is true of the lines that it names, down to the kind of clash and which line came first. A clash is only reported if no label is repeated and every line has some length.
- **Sides.** Every line has one face on each side, and those faces exist, whichever other lines are erased later. `loose_lines()` lists a line exactly when its two faces are the same.
- **Islands.** `assemble` puts each connected piece in the face that's straight below its least corner: the face over the nearest line there, or the outside if there's no such line. So no line lies between an island and its face, which is what makes that the smallest face around it. That last step is geometry that the prover wasn't given.
- **Counts.** `junction_count` is the number of points where lines end, and `segment_count()` the number of lines, as assembled and after any erasures. `assemble` misses no connected piece, and erasing keeps `piece_count` true. It also keeps the bounded faces equal to segments minus junctions plus pieces.
- **Areas.** As assembled, a bounded face's area is exactly the shoelace sum over the lines that `sides` puts beside it.
- **Reports.** `faces()` has each face once, in the order of their ids. A face's `neighbors` and `loose_lines` have just the lines that `sides` puts there, and its `area` is the one that `area(id)` gives. Neighbors are in the order of their ids, and holes in the order of their corners.
- **Erasing.** Erasing a line removes it, and merges its two faces if they differ. The outside keeps its id, or else the larger face does, or the lower id in a tie. Every other line keeps its faces, apart from that merge, and every other face keeps its id and its area. A bounded merged face has the sum of the two areas. An unknown label is refused, and changes nothing.

The claims are in faces.stet, and src/counts.stet defines a junction and a piece. A program that imports the package proves some of them again, which takes about a minute the first time.

## What's checked on every call
- `assemble` checks that bounded faces number segments minus junctions plus pieces, and would panic if they didn't. That it counts no piece twice is proved only from that check.
- `face` checks that a bounded face has exactly one outline, and that the outside has none.
- `area` checks that a bounded face's area is positive, and `erase` that a line between two faces has other lines at both ends.

## What's only tested
- That no call panics, so that a good drawing really gets its faces. `to_float()` does panic on an `Area` of about 2^1023 or more, which you'd have to build yourself.
- That each face is exactly one region of the plane. The proofs show that the lines are sorted around each junction and that a loop has one face all the way round, but have no notion of a region.
- What's in a face's `outline` and `holes`, and that they're simple polygons which give its area.
- How faces are numbered, and that they don't depend on the order or the direction of the lines.
- That lists of labels are in the order of the input with no repeats, how areas and failures print, and that `to_float()` gives the nearest float.
- That `face` allocates nothing for lines that were erased, and that erasing every line allocates no more than assembling did. The times above were measured by hand.

Random drawings are compared, as assembled and as their lines are erased, with a slow model that floods the plane and walks no loops. Most are small, and a few have over a thousand junctions. Other tests shuffle and flip the lines, use the ends of Int's range, squash drawings to slivers, and try every three segments on a 3 by 3 grid. test/large.stet checks every line's faces, every ring and the counts in drawings of 200,000 segments, and hides clashes in one. slow/import.sh, which you run by hand, runs and proves the example above from another project.
