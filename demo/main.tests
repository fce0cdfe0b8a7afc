import system { FakeLog, FakeStdout }

test "the project is copied once" {
  var stdout = FakeStdout.new()
  code = with Console = edit stdout, Log = FakeLog.new() { main() }
  expect code == 0
  expect stdout.out.utf8_lossy().lines() == [
    "1 reused, 2 new",
    "  insert project 4 (was 2)",
    "  insert task 5 (was 1), project = 4, owner = 1",
    "  update project 4, pinned = 5",
    "3 reused, 0 new",
  ]
}
