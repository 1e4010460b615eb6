// Checks that calls do no needless work. A test's clock is simulated, so the measure is the memory
// that a call asks for.

import faces { Drawing, FaceId, Segment, assemble }
import random
import sim
import ./inputs { box, floor_plan, segment }

// Short upright lines, in a row that runs east from (0, y).
fn hatching(count: Int, y: Int = 0) -> List<Segment> {
  List.filled_by(count, at => segment("hatch {y}.{at}", (at, y), (at, y + 1)))
}

fn cost_of_report(drawing: Drawing, face: FaceId) -> Int {
  sim.bytes_allocated(() => { _ = drawing.face(face) })
}

test "a room whose hatching was erased is as cheap to report as a bare one" {
  (walls, lines) = (box("wall", -1, -1, 1000, 2), hatching(1000))
  var cleaned = assemble(walls + lines)
  for line in lines { _ = cleaned.erase(line.label) }
  expect cost_of_report(cleaned, 1) == cost_of_report(assemble(walls), 1)
}

// The factor of two is for a sort, which only needs a second buffer if its list is out of order.
test "a face costs what it would in a new drawing, whatever was erased before" (seed: u64) {
  var rng = random.new(seed), segments = floor_plan(seed)
  rng.shuffle(edit segments)
  var drawing = assemble(segments)
  while segments.size > 1 {
    for line in segments.split_off(segments.size / 2) { _ = drawing.erase(line.label) }
    fresh = assemble(segments)
    for line in segments {
      face = drawing.sides(line.label)?.left else panic("every line has sides")
      twin = fresh.sides(line.label)?.left else panic("every line has sides")
      expect cost_of_report(drawing, face) <= 2 * cost_of_report(fresh, twin)
    }
  }
}

// Boxes round the origin, from the inside out. Each reaches twice as far as the last.
fn frames(count: Int) -> List<Segment> {
  List.filled_by(count, at => 1024 << at).flat_map(far => box("frame {far}.", -far, -far, far, far))
}

fn expect_cheap_erasing(segments: [Segment]) {
  var drawing = assemble(segments)
  erasing = sim.bytes_allocated(() => {
    for line in segments { _ = drawing.erase(line.label) }
  })

  expect erasing <= sim.bytes_allocated(() => { _ = assemble(segments) })
}

test "a crowded room is cheap to merge into ever larger ones" {
  expect_cheap_erasing(frames(50) + hatching(1000))
}

test "erasing costs no more than assembling, wherever the lines are crowded" (seed: u64) {
  var rng = random.new(seed), walls = frames(1 + rng.below(50)), lines = List<Segment>()
  for frame in walls.chunks(4) {
    if rng.below(8) == 0 { lines += hatching(rng.below(200), frame[0].from.y + 1) }
  }

  match each(0..3) {
    0 => {}
    1 => walls.reverse()
    else => rng.shuffle(edit walls)
  }

  expect_cheap_erasing(walls + lines)
}
