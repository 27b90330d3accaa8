import system { FakeLog, FakeStdout }

test "two approvals are enough, as README.md shows" {
  var stdout = FakeStdout.new()
  code = with Console = edit stdout, Log = FakeLog.new() { main() }
  expect code == 0
  expect stdout.out.utf8_lossy() == """
      begin approve ["legal"]
      begin approve ["finance"]
    done: approve ["legal"]
      begin approve ["sales"]
    done: approve ["finance"]
      cancel approve ["sales"]
      begin sign []
    done: sign []
    complete

    """
}
