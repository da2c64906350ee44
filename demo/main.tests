import system { FakeLog, FakeStdout }

test "the demo tunes every stage, and finds that each one's settings belong together" {
  var stdout = FakeStdout.new()
  code = with Console = edit stdout, Log = FakeLog.new() { main() }
  expect code == 0
  expect stdout.out.utf8_lossy().lines() == [
    "4 seconds, after 5000 evaluations",
    "read.format=columns read.codec=zstd read.batch=large",
    "join.format=columns join.codec=zstd join.batch=large",
    "sort.format=columns sort.codec=zstd sort.batch=large",
    "write.format=columns write.codec=zstd write.batch=large",
  ]
}
