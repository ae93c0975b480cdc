import system { FakeLog, FakeStdout }

test "the overrun re-credits two of the four minutes" {
  var stdout = FakeStdout.new()
  code = with Console = edit stdout, Log = FakeLog.new() { main() }
  expect code == 0
  expect stdout.out.utf8_lossy() == """
    As planned
      20:29:00 ames: Evening News on north 60s
      20:30:00 ames: Evening News on north 25s, Quiz Night on north 35s
      20:30:00 boyd: Quiz Night on north 20s, unscheduled on south 7s
      20:31:00 ames: Quiz Night on north 60s
      20:31:00 boyd: unscheduled on south 33s
      20:32:00 ames: Quiz Night on north 60s
    Re-credited after the news overran
      20:30:00 ames: Evening News on north 60s
      20:30:00 boyd: Evening News on north 20s, unscheduled on south 7s
      20:31:00 ames: Evening News on north 15s, Quiz Night on north 45s

    """
}
