import system { FakeLog, FakeStdout }

test "the demo finds four regions, and flags only the hump" {
  var stdout = FakeStdout.new()
  expect (with Console = edit stdout, Log = FakeLog.new() { main() }) == 0
  printed = stdout.out.utf8_lossy()
  expect printed.lines().last_items(5).map(line => line.ends_with("uncertain"))
    == [false, false, false, false, true]

  expect printed.lines().last_items(5)[0].contains("smoothing")
}
