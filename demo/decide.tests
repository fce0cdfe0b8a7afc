import system { FakeLog, FakeStdout }

test "one Ann is chosen, and her comment is copied once" {
  var stdout = FakeStdout.new()
  code = with Console = edit stdout, Log = FakeLog.new() { main() }
  expect code == 0
  expect stdout.out.utf8_lossy().lines()
    == ["is 1 one of [7, 8]?", "Ann is 8, and her comment is 50", "0 inserts and 0 updates"]
}
