import system { FakeLog, FakeStdout }

test "the film plays, and no poster is spoiled" {
  var stdout = FakeStdout.new()
  code = with Console = edit stdout, Log = FakeLog.new() { main() }
  printed = stdout.out.utf8_lossy()
  expect code == 0
  expect printed.contains("copied 231, with 1 to go\n  handle 14337 is pinned")
  expect printed.contains("drawn on 9,338,880 contiguous bytes.\n14103 of 14103 posters")
}
