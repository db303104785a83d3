import system { FakeLog, FakeStdout }

test "the demo binds the labels, and then finds the miswired line" {
  var stdout = FakeStdout.new()
  code = with Console = edit stdout, Log = FakeLog.new() { main() }
  expect code == 0
  expect stdout.out.utf8_lossy().lines() == [
    "<ann> = 17",
    "<breakfast> = 502",
    "<repairs> = 501",
    "lines row 1 (actual row 2): order_id should refer to <breakfast> = 502, but is <repairs> = 501",
  ]
}
