import faces { Segment, assemble }
import ./checks { expect_verdict_of_model }
import ./inputs { GridSegment, box, segment, segments_of }
import ./model

fn refusal(segments: [Segment]) -> Text {
  _ = assemble(segments) catch e { return e.text() }
  "accepted"
}

test "a refusal names the lines at fault" {
  wall = segment("a", (0, 0), (4, 0))
  expect refusal([wall, segment("a", (0, 1), (4, 1))]) == `more than one line is labeled "a"`
  expect refusal([wall, segment("b", (7, 7), (7, 7))]) == `line "b" ends where it starts`
  expect refusal([wall, segment("b", (2, -1), (2, 1))]) == `lines "a" and "b" cross`
  expect refusal([wall, segment("b", (4, 0), (0, 0))]) == `lines "a" and "b" overlap`
  expect refusal([wall, segment("b", (2, 3), (2, 0))])
    == `lines "a" and "b" meet partway along one of them`
}

test "a clash names its own two lines, in the order that they were given" {
  (rising, falling) = (segment("rising", (1, 1), (3, 3)), segment("falling", (1, 3), (3, 1)))
  (room, speck) = (box("wall", 0, 0, 9, 9), segment("speck", (7, 7), (7, 8)))
  expect refusal(room + [rising, speck, falling]) == `lines "rising" and "falling" cross`
  expect refusal(room + [falling, speck, rising]) == `lines "falling" and "rising" cross`
}

test "a repeated label or a line with no length is reported before a clash" {
  var segments = [segment("a", (0, 0), (2, 2)), segment("b", (0, 2), (2, 0))].list()
  (flawed, message) = each(
    (segment("a", (8, 8), (9, 9)), `more than one line is labeled "a"`),
    (segment("c", (8, 8), (8, 8)), `line "c" ends where it starts`),
  )

  segments.insert(each(0..=2), flawed)
  expect refusal(segments) == message
}

test "labels are compared byte for byte, and may be empty" {
  labels: List<Text> = ["", " ", "a", "A", "a ", "\u{e9}", "e\u{301}"]
  drawing = assemble(List.filled_by(labels.size, at => segment(labels[at], (at, 0), (at, 1))))
  expect drawing.loose_lines() == labels
}

type Label = Int where 0 <= it <= 11

test "a heap with any mix of flaws gets the model's verdict" (heap: List<(Label, GridSegment)>) {
  expect_verdict_of_model(heap.map(((label, line)) => segment("{label}", line.from, line.to)))
}

test "one stray line among good ones gets the model's verdict" (
  crowd: List<GridSegment>,
  stray: GridSegment,
  place: u8,
) {
  var segments = model.without_clashes(segments_of(crowd))
  segments.insert(Int(place) % (segments.size + 1), segment("stray", stray.from, stray.to))
  expect_verdict_of_model(segments)
}
