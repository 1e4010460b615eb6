# faces
A Stet package that turns a heap of line segments, such as a floor plan or a parcel drawing, into the faces that they enclose. It says which face is on each side of every line, gives each face's outline, holes, area and neighbors, lists the loose lines, and merges faces when you erase a line.

Add it to your program, with this folder's path for DIR:

    stet add DIR plans/faces

```stet
import plans/faces { Point, Segment }

fn main() {
  (a, b) = (Point { x: 0, y: 0 }, Point { x: 5, y: 0 })
  (c, d) = (Point { x: 5, y: 3 }, Point { x: 0, y: 3 })
  var drawing = faces.assemble([
    Segment { label: "south", from: a, to: b },
    Segment { label: "north", from: d, to: c },
    Segment { label: "diagonal", from: a, to: c },
    Segment { label: "east", from: b, to: c },
    Segment { label: "west", from: a, to: d },
    Segment { label: "stub", from: c, to: Point { x: 7, y: 3 } },
  ])

  if drawing.sides("diagonal") is some(sides) {
    Console.print("left {sides.left}, right {sides.right}")  // left 2, right 1
  }

  Console.print(drawing.loose_lines().join(", "))  // stub

  _ = drawing.erase("diagonal")
  for face in drawing.faces() {
    area = face.area else continue  // The outside has none.
    Console.print("face {face.id} has area {area}")  // face 1 has area 15
  }
}
```

demo/main.stet is a longer example, with an island. To build and run it:

    stet run demo/main.stet

## Calls
| Call | What it does |
|-|-|
| `assemble(segments)` | Returns a `Drawing`. It fails with a `Flaw`, which names the lines at fault, if a label is repeated, a line has no length, or two lines cross, overlap or meet partway along one of them. So split a wall where another meets it. |
| `sides(label)` | The ids of the faces on a line's `left` and `right`, as seen from its `from` end with y pointing up. |
| `loose_lines()` | The lines with the same face on both sides: those that dangle, and those that tie an island to something else. |
| `face(id)`, `faces()` | A face's `area`, `outline`, `holes`, `neighbors` (with the lines that they share) and `loose_lines`. `faces()` begins with the outside, whose id is `faces.outside`, and which has no area or outline. |
| `area(id)`, `has_face(id)` | Quick answers that don't trace the face. |
| `erase(label)` | Removes a line, and returns `:merged(Merge { kept, absorbed })`, or `:loose(face)` if it separated nothing. The outside keeps its id, or else the larger face does, and no other id changes. It fails with `UnknownLine` if there's no such line. |
| `segment_count()`, `bounded_face_count()`, `junction_count`, `piece_count` | The counts, as they are now. |

Coordinates can be any Int, and nothing is rounded. An `Area` prints exactly, as in `7.5`, and has `to_float()`, and `doubled` for exact arithmetic. Outlines and holes are simple polygons with no loose lines in them. Outlines run counterclockwise, and holes clockwise.

A million segments take about a second to assemble, and about as long to report in full or to erase one by one. A program that did all three peaked at 800 MB.

## What's proved
- Every segment of a drawing that's accepted has one face on each side, and those faces exist, whichever other lines are erased later.
- `loose_lines()` lists a line exactly when its two faces are the same.
- Erasing a line removes it, and merges its two faces if they differ. Every other line keeps its faces, apart from that merge, and every other face keeps its id and its area. A bounded merged face has the sum of the two areas. An unknown label is refused, and changes nothing.
- Erasing keeps the count of bounded faces equal to segments minus junctions plus pieces. `assemble` checks that equation on every call, and would panic if it failed. That the counts of junctions and pieces are the true ones is only tested.
- The test for a left or right turn is exact for all coordinates, and the test on a pair of segments passes them only if they share nothing but an end. That the sweep tries the right pairs, and refuses no good drawing, is only tested.

## What's only tested
That the faces are the right ones is tested, and not proved: the order around each junction, the nesting of islands in the smallest face around them, the areas that `assemble` finds, and what `face` reports. Random drawings are compared, as assembled and after each erasure, with a slow model that floods the plane and walks no loops. Other tests shuffle and flip the lines, use the ends of Int's range, try every three segments on a 3 by 3 grid, and run 200,000 segments in awkward shapes.
