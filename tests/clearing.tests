// Checks the rules that hold of clearing any drawing's slivers.

import big { Nat }
import faces { Area, Drawing, ErasedLine, FaceId, Segment, assemble, assemble_strokes, outside }
import random
import ./answers { Placed, layout, placed }
import ./checks { expect_like_model, expect_traced_like_model }
import ./inputs { GridSegment, floor_plan, jumbled, parcels, scribble, segment, segments_of, town }
import ./sliver_model
import ./stroke_model { Model }

fn doubled_areas(drawing: Drawing) -> Map<FaceId, Nat> {
  Map.of_pairs(drawing.faces().filter_map(face => (face.id, (try face.area).doubled)))
}

fn total(areas: [Nat]) -> Nat {
  var sum = Nat.zero()
  for area in areas { sum = sum.add(area) }
  sum
}

// A limit that's at some face's area or a half over it, or else zero or the area of them all.
fn some_limit(drawing: Drawing, edit rng: random.Rng) -> Area {
  areas = doubled_areas(drawing).values()
  choices = areas + [Nat.zero(), total(areas)]
  Area { doubled: choices[rng.below(choices.size)].add(Nat.from_u64(u64(rng.below(2)))) }
}

// The three rules that must hold, judged by the faces before and after.
fn expect_no_harm(before: Drawing, after: Drawing, limit: Area, erased: [ErasedLine]) {
  (was, now) = (doubled_areas(before), doubled_areas(after))
  expect now.all((_, area) => area.compare(limit.doubled) >= 0)
  var again = copy after
  expect again.clear_slivers(limit).is_empty() and again.faces() == after.faces()

  var fates = Map.of(was.keys(), face => (face, face))
  for line in erased {
    :merged(merge) = line.outcome else continue
    for face in was.keys() {
      if fates[face] == merge.absorbed { fates[face] = merge.kept }
    }
  }

  expect was.all((face, area) => area.compare(limit.doubled) < 0 or fates[face] == face)
  lost = was.filter_map((face, area) => if fates[face] == outside { area } else { none })
  expect total(now.values() + lost) == total(was.values())
}

// Clears the drawing twice, and erases a line by hand in between.
fn expect_clearing_like_model(take lines: List<Segment>, seed: u64) {
  var rng = random.new(seed)
  rng.shuffle(edit lines)
  var drawing = assemble(lines)
  for _ in 0..2 {
    (before, limit) = (drawing, some_limit(drawing, edit rng))
    erased = drawing.clear_slivers(limit)
    expect erased == sliver_model.cleared(before, lines, limit)
    expect_no_harm(before, drawing, limit, erased)

    lines.retain(line => erased.all(each => each.label != line.label))
    expect_like_model(drawing, lines)
    if not lines.is_empty() { _ = drawing.erase(lines.remove(rng.below(lines.size)).label) }
  }
}

test "floor plans are cleared as the model clears them" (seed: u64) {
  expect_clearing_like_model(floor_plan(seed), seed)
}

test "a town is cleared as the model clears it" {
  set_time_limit(120s)
  expect_clearing_like_model(town(4), 4)
}

// The same for strokes, where a whole stroke is erased in between.
fn expect_sketch_cleared_like_model(strokes: [Segment], seed: u64) {
  var sketch = assemble_strokes(strokes), expected = Model(strokes), rng = random.new(seed)
  for _ in 0..2 {
    (before, limit) = (sketch.drawing, some_limit(sketch.drawing, edit rng))
    erased = sketch.clear_slivers(limit)
    expect erased == sliver_model.cleared(before, expected.lines, limit)
    expect_no_harm(before, sketch.drawing, limit, erased)

    expected.lines.retain(line => erased.all(each => each.label != line.label))
    expect_traced_like_model(sketch, expected)
    if not expected.strokes.is_empty() {
      _ = sketch.erase_stroke(expected.strokes.remove(rng.below(expected.strokes.size)).label)
      expected.lines = expected.lines.filter(line => not expected.strokes_along(line).is_empty())
    }
  }
}

test "crowded strokes are cleared as the model clears them" (crowd: List<GridSegment>, seed: u64) {
  expect_sketch_cleared_like_model(segments_of(crowd), seed)
}

test "scribbles of any size are cleared as the model clears them" (seed: u64) {
  expect_sketch_cleared_like_model(scribble(seed, 10), seed)
}

test "parcels are cleared as the model clears them" (seed: u64) {
  expect_sketch_cleared_like_model(parcels(seed, 2), seed)
}

test "equal cells each lose their west wall, so a grid of slivers all goes to the outside" {
  strokes = List.filled_by(9, at => segment("row {at}", (0, at), (8, at)))
    + List.filled_by(9, at => segment("column {at}", (at, 0), (at, 8)))
  var sketch = assemble_strokes(strokes)
  limit = Area { doubled: Nat.from_u64(2 * 4) }
  expected = sliver_model.cleared(sketch.drawing, Model(strokes).lines, limit)
  expect sketch.clear_slivers(limit) == expected and sketch.drawing.bounded_face_count() == 0
}

test "parcels that were each drawn whole are left as one face each" (seed: u64) {
  var sketch = assemble_strokes(parcels(seed, 4))
  _ = sketch.clear_slivers(Area { doubled: Nat.from_u64(2 * 100_000) })
  areas = sketch.drawing.faces().filter_map(face => face.area?.to_float())
  expect areas.size == 16 and areas.all(area => 980_000.0 < area < 1_020_000.0)
}

// The same plan as another program might export it, with other labels, directions and order.
fn exported(segments: [Segment], edit rng: random.Rng) -> List<Segment> {
  var mixed = jumbled(segments, edit rng)
  for at, edit line in mixed { line.label = "{at}" }
  rng.shuffle(edit mixed)
  mixed
}

fn cleared_lines(lines: [Segment], limit: Area) -> (List<Placed>, Map<FaceId, Nat>) {
  var drawing = assemble(lines)
  _ = drawing.clear_slivers(limit)
  left = lines.filter_map(line => placed(line.from, line.to, try drawing.sides(line.label)))
  (left.sorted(), doubled_areas(drawing))
}

fn cleared_strokes(strokes: [Segment], limit: Area) -> (List<Placed>, Map<FaceId, Nat>) {
  var sketch = assemble_strokes(strokes)
  _ = sketch.clear_slivers(limit)
  (layout(sketch, strokes), doubled_areas(sketch.drawing))
}

test "any export of some lines clears to the same lines and faces" (seed: u64) {
  var rng = random.new(seed)
  lines = floor_plan(seed)
  limit = some_limit(assemble(lines), edit rng)
  expect cleared_lines(exported(lines, edit rng), limit) == cleared_lines(lines, limit)
}

fn expect_export_cleared_alike(strokes: [Segment], seed: u64) {
  var rng = random.new(seed)
  limit = some_limit(assemble_strokes(strokes).drawing, edit rng)
  expect cleared_strokes(exported(strokes, edit rng), limit) == cleared_strokes(strokes, limit)
}

test "any export of crowded strokes clears alike" (crowd: List<GridSegment>, seed: u64) {
  expect_export_cleared_alike(segments_of(crowd), seed)
}

test "any export of a scribble clears alike" (seed: u64) {
  expect_export_cleared_alike(scribble(seed, 20), seed)
}

test "any export of a survey clears to the same parcels" (seed: u64) {
  expect_export_cleared_alike(parcels(seed, 4), seed)
}
