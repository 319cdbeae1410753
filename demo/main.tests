import system { FakeLog, FakeStdout }

test "the demo shows a repair, and a long carry that the counter doesn't make" {
  var stdout = FakeStdout.new()
  with Console = edit stdout, Log = FakeLog.new() { main() }
  lines = stdout.out.utf8_lossy().lines().map(line => line.words().list().join(" "))
  expect lines.has("+2^0 0 0 0 2 0 1 1001 [1] 2>0, [2] 1>2, [0] 0>1")
  expect lines.has("100,000 100,001 2")
}
