import big
import faces { Area, Segment, assemble, assemble_strokes, outside }
import ./answers { area_text, areas, loose, merged, steps_of }
import ./inputs { box, compass_box, reversed, segment }

fn halves(count: u64) -> Area { Area { doubled: big.Nat.from_u64(count) } }

fn whole(count: u64) -> Area { halves(2 * count) }

test "a drawing with no bounded faces has no slivers" {
  var drawing = assemble(box("w", 0, 0, 1, 1)[..each(0..4)].list())
  before = drawing.faces()
  expect drawing.clear_slivers(whole(100)).is_empty() and drawing.faces() == before
}

test "islands are cleared smallest first" {
  var drawing = assemble(
    box("w", 0, 0, 20, 20) + [
      segment("p1", (5, 5), (9, 5)),
      segment("p2", (9, 5), (5, 8)),
      segment("p3", (5, 8), (5, 5)),
      segment("q1", (30, 0), (33, 0)),
      segment("q2", (33, 0), (30, 1)),
      segment("q3", (30, 1), (30, 0)),
    ]
  )

  expect areas(drawing) == [(1, "394"), (2, "6"), (3, "1.5")]
  expect drawing.clear_slivers(whole(10))
    == [merged("q1", outside, 3)].list()
      + loose(["q2", "q3"], outside)
      + [merged("p1", 1, 2)]
      + loose(["p2", "p3"], 1)
  expect drawing.segment_count() == 4 and areas(drawing) == [(1, "400")]
}

fn side_by_side() -> List<Segment> {
  [
    segment("mid", (0, 0), (100, 0)),
    segment("nw", (0, 0), (40, 1)),
    segment("ne", (40, 1), (100, 0)),
    segment("sw", (0, 0), (30, -2)),
    segment("se", (30, -2), (100, 0)),
  ]
}

test "two slivers that together reach the limit stay as one face" {
  var drawing = assemble(side_by_side())
  expect areas(drawing) == [(1, "100"), (2, "50")]
  expect drawing.clear_slivers(whole(150)) == [merged("mid", 1, 2)]
  expect areas(drawing) == [(1, "150")]
}

test "two slivers that together are under the limit are a sliver too" {
  var drawing = assemble(side_by_side())
  limit = each(halves(301), Area { doubled: big.Nat.from_u64(1).shl(5000) })
  expect drawing.clear_slivers(limit)
    == [merged("mid", 1, 2), merged("nw", outside, 1)].list() + loose(["ne", "sw", "se"], outside)
  expect drawing.segment_count() == 0
}

test "lengths that barely differ are told apart" {
  m = 9_000_000_000_000_000_000
  var drawing = assemble([
    segment("low", (-m, 0), (m, 0)),
    segment("mid", (-m, 0), (m, 1)),
    segment("top", (-m, 0), (m, 10)),
    segment("e1", (m, 0), (m, 1)),
    segment("e2", (m, 1), (m, 10)),
  ])

  expect areas(drawing) == [(1, "9000000000000000000"), (2, "81000000000000000000")]
  expect drawing.clear_slivers(whole(u64(m) + 1)) == [merged("mid", 2, 1)]
  expect areas(drawing) == [(2, "90000000000000000000")]
}

test "of equal slivers, the lowest id goes first" {
  var drawing = assemble(box("c", 4, 0, 5, 1) + box("a", 0, 0, 1, 1) + box("b", 2, 0, 3, 1))
  expect drawing.clear_slivers(whole(2)).filter(line => line.outcome is :merged(_))
    == [merged("a0", outside, 1), merged("b0", outside, 2), merged("c0", outside, 3)]
}

test "of equally long lines, the one whose lesser end is least decides" {
  (west, east) = (segment("west", (0, 0), (0, 9)), segment("east", (1, 0), (1, 9)))
  rest = [
    segment("south", (0, 0), (1, 0)),
    segment("north", (0, 9), (1, 9)),
    segment("sw", (0, 0), (-4, 4)),
    segment("nw", (0, 9), (-4, 4)),
    segment("se", (1, 0), (5, 4)),
    segment("ne", (1, 9), (5, 4)),
  ]

  var drawing = assemble(each([west, east], [east, west]).list() + rest)
  expect drawing.clear_slivers(whole(10)) == [merged("west", 1, 2)]
}

test "a lesser end is least by x before y" {
  var drawing = assemble([
    segment("s", (1, 0), (101, 0)),
    segment("n", (100, 1), (0, 1)),
    segment("w", (0, 1), (1, 0)),
    segment("e", (100, 1), (101, 0)),
    segment("sw", (1, 0), (51, -10)),
    segment("se", (51, -10), (101, 0)),
    segment("nw", (0, 1), (50, 21)),
    segment("ne", (50, 21), (100, 1)),
  ])

  expect areas(drawing) == [(1, "100"), (2, "1000"), (3, "500")]
  expect drawing.clear_slivers(whole(101)) == [merged("n", 2, 1)]
  expect areas(drawing) == [(2, "1100"), (3, "500")]
}

test "a loose line doesn't count, however long it is" {
  var drawing = assemble([segment("stub", (0, 0), (9, 9))].list() + box("w", 0, 0, 10, 10))
  expect drawing.clear_slivers(whole(101))
    == [merged("w0", outside, 1)].list() + loose(["w1", "w2", "w3"], outside)
  expect drawing.loose_lines() == ["stub"]
}

test "a thin frame can go to the island that it surrounds" {
  frame = [
    segment("f0", (0, 0), (5, 0)),
    segment("f1", (5, 0), (10, 0)),
    segment("f2", (10, 0), (10, 5)),
    segment("f3", (10, 5), (10, 10)),
    segment("f4", (10, 10), (5, 10)),
    segment("f5", (5, 10), (0, 10)),
    segment("f6", (0, 10), (0, 5)),
    segment("f7", (0, 5), (0, 0)),
  ]

  var drawing = assemble(box("p", 1, 1, 9, 9) + frame)
  expect drawing.clear_slivers(whole(37))
    == [merged("p0", 2, 1)].list() + loose(["p1", "p2", "p3"], 2)
  expect area_text(drawing, 2) == "100"
}

fn lots() -> List<Segment> {
  compass_box("r", 0, 0, 100, 60) + [
    segment("a", (0, 20), (100, 20)),
    segment("b", (0, 20), (40, 21)),
    segment("c", (40, 21), (100, 20)),
    segment("d", (40, 21), (40, 60)),
  ]
}

test "a face that's just at the limit isn't a sliver" {
  var sketch = assemble_strokes(lots())
  before = sketch.drawing.faces()
  expect areas(sketch.drawing) == [(1, "2000"), (2, "50"), (3, "1580"), (4, "2370")]
  expect sketch.clear_slivers(whole(each(50, 0))).is_empty()
  expect sketch.drawing.faces() == before and sketch.drawing.segment_count() == 11
}

test "a sliver goes, and the stroke that lost its only line remains" {
  var sketch = assemble_strokes(lots())
  expect sketch.clear_slivers(halves(101)) == [merged("a#1", 1, 2)]
  expect areas(sketch.drawing) == [(1, "2050"), (3, "1580"), (4, "2370")]
  expect sketch.drawing.loose_lines().is_empty() and steps_of(sketch, "a").is_empty()
  expect sketch.clear_slivers(halves(101)).is_empty()
}

test "every line between the two faces goes, and no other" {
  var sketch = assemble_strokes(lots() + [segment("t", (30, 10), (30, 20))])
  expect sketch.clear_slivers(whole(51)) == [merged("a#1", 1, 2)].list() + loose(["a#2"], 1)
  expect steps_of(sketch, "t") == [("t#1", 1, 1)]
  drawing = sketch.drawing
  expect (drawing.segment_count(), drawing.junction_count, drawing.piece_count) == (11, 10, 2)
}

test "the longest line decides, and not the longest border" {
  ticks = [segment("t", (30, 10), (30, 20)), segment("u", (60, 10), (60, 20))]
  var sketch = assemble_strokes(lots() + ticks)
  expect sketch.clear_slivers(whole(51)) == [merged("c#1", 4, 2)]
  expect areas(sketch.drawing) == [(1, "2000"), (3, "1580"), (4, "2420")]
}

test "a cleared line is taken from every stroke that ran along it" {
  var sketch = assemble_strokes(lots() + [segment("again", (120, 20), (0, 20))])
  expect sketch.clear_slivers(whole(51)) == [merged("a#1", 1, 2)]
  expect sketch.line("a#1") is none and steps_of(sketch, "again") == [("again#1", 0, 0)]
  expect sketch.erase_stroke("a").is_empty()
  expect sketch.erase_stroke("again") == loose(["again#1"], outside)
}

test "a strip goes to the same face, however its strokes are listed or drawn" {
  strip = compass_box("r", 0, 0, 100, 60)
    + [segment("a", (0, 20), (100, 20)), segment("b", (0, 21), (100, 21))]
  listed = each(strip, strip.reversed())
  var sketch = assemble_strokes(each(listed, listed.map(reversed)))
  expect areas(sketch.drawing) == [(1, "2000"), (2, "100"), (3, "3900")]
  expect sketch.clear_slivers(whole(101)) == [merged("a#1", 1, 2)]
  expect areas(sketch.drawing) == [(1, "2100"), (3, "3900")]
}

test "an upright strip goes to the face on its west" {
  walls = [segment("b", (21, 0), (21, 100)), segment("a", (20, 100), (20, 0))]
  var sketch = assemble_strokes(compass_box("r", 0, 0, 60, 100) + walls)
  expect sketch.clear_slivers(whole(101)) == [merged("a#1", 1, 2)]
  expect areas(sketch.drawing) == [(1, "2100"), (3, "3900")]
}

test "a tie is broken the same way at the ends of Int" {
  (low, high) = (Int.min_value(), Int.max_value())
  walls = [segment("b", (0, low), (0, high)), segment("a", (-1, high), (-1, low))]
  var sketch = assemble_strokes(compass_box("r", low, low, high, high) + walls)
  wide = "170141183460469231704017187605319778305"
  expect areas(sketch.drawing) == [(1, wide), (2, "18446744073709551615"), (3, wide)]
  expect sketch.clear_slivers(Area { doubled: big.Nat.from_u64(2).shl(64) })
    == [merged("a#1", 1, 2)]
  expect areas(sketch.drawing) == [(1, "170141183460469231722463931679029329920"), (3, wide)]
}

test "if equally long lines share their lesser end, the other end decides" {
  wedge = [segment("up", (0, 0), (100, 1)), segment("down", (100, -1), (0, 0))]
  var sketch = assemble_strokes(compass_box("r", 0, -20, 100, 40) + wedge)
  expect areas(sketch.drawing) == [(1, "1950"), (2, "100"), (3, "3950")]
  expect sketch.clear_slivers(whole(101)) == [merged("down#1", 1, 2)]
  expect areas(sketch.drawing) == [(1, "2050"), (3, "3950")]
}

test "in a tie, the outside counts like any other face" {
  margins = [segment("a", (0, 1), (100, 1)), segment("b", (0, 59), (100, 59))]
  var sketch = assemble_strokes(compass_box("r", 0, 0, 100, 60) + margins)
  expect areas(sketch.drawing) == [(1, "100"), (2, "5800"), (3, "100")]
  expect sketch.clear_slivers(whole(101))
    == [merged("rs#1", outside, 1)].list()
      + loose(["re#1", "rw#3"], outside)
      + [merged("b#1", 2, 3)]
  expect sketch.drawing.segment_count() == 6 and areas(sketch.drawing) == [(2, "5900")]
}

test "rays that enclose nothing can round to a hairline face, which a small limit leaves" {
  var sketch = assemble_strokes([
    segment("a", (0, 0), (100_000, 10)),
    segment("b", (0, 0), (14_000, 1)),
    segment("c", (0, 0), (26_000, 3)),
  ])

  expect sketch.drawing.segment_count() == 4 and areas(sketch.drawing) == [(1, "8000")]
  expect sketch.bent_strokes() == ["a"] and sketch.drawing.loose_lines() == ["a#3"]
  expect sketch.clear_slivers(whole(101)).is_empty()
  expect sketch.clear_slivers(halves(16_001))
    == [merged("a#1", outside, 1)].list() + loose(["a#2", "c#1"], outside)
}
