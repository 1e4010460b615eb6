import system { FakeLog, FakeStdout }

test "the kitchen joins the lounge" {
  var stdout = FakeStdout.new()
  code = with Console = edit stdout, Log = FakeLog.new() { main() }
  expect code == 0
  expect stdout.out.utf8_lossy().lines() == [
    "face 1: area 23, 1 hole, next to the outside, face 2, face 3",
    "face 2: area 1, 0 holes, next to face 1",
    "face 3: area 12, 0 holes, next to the outside, face 1",
    "loose: fence",
    "",
    "Without the partition, face 3 joins face 1.",
    "face 1: area 35, 1 hole, next to the outside, face 2",
    "face 2: area 1, 0 holes, next to face 1",
    "loose: fence",
  ]
}
