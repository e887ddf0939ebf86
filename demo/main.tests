import system { FakeLog, FakeStdout }

test "the screen shows two pages of the last query's pictures, one retried and one replaced" {
  var stdout = FakeStdout.new()
  code = with Console = edit stdout, Log = FakeLog.new() { main() }
  expect code == 0
  expect stdout.out.utf8_lossy().lines() == [
    "Page 1",
    "  1. cat-1.png",
    "  2. cat-2.png (attempt 2)",
    "  3. cat-3.png",
    "Page 2",
    "  4. cat-4.png",
    "  5. placeholder.png (timeout)",
    "  6. cat-6.png",
  ]
}
