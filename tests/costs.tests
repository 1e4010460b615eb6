// Checks that calls do no needless work. A test's clock is simulated, so the measure is the memory
// that a call asks for.

import faces { Segment, assemble }
import sim
import ./sketches { box, segment }

// Short upright strokes, in a row that runs east from the origin.
fn hatching(count: Int) -> List<Segment> {
  List.filled_by(count, at => segment("hatch {at}", (at, 0), (at, 1)))
}

test "a room whose hatching was erased is as cheap to report as a bare one" {
  (walls, strokes) = (box("wall", -1, -1, 1000, 2), hatching(1000))
  bare = assemble(walls)
  var cleaned = assemble(walls + strokes)
  for stroke in strokes { _ = cleaned.erase(stroke.label) }

  cost = sim.bytes_allocated(() => { _ = cleaned.face(1) })
  expect cost == sim.bytes_allocated(() => { _ = bare.face(1) })
}
