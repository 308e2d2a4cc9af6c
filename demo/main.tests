import system { FakeLog, FakeStdout }

test "the image is never close, and what's seen of it narrows the object" {
  var stdout = FakeStdout.new()
  code = with Console = edit stdout, Log = FakeLog.new() { main() }
  expect code == 0
  expect stdout.out.utf8_lossy().lines() == [
    "With the object in [3/2, 3], the image is in:",
    "  (-inf, -6]",
    "  [6, inf)",
    "  or there may be no image at all",
    "An image in (6, 10] puts the object in [5/2, 3)",
    "An image in (-inf, -6) puts the object in (3/2, 2)",
    "An image in [-1, 1] is impossible",
  ]
}
