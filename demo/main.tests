import system { FakeLog, FakeStdout }

test "the pump has a duty cycle, a warm-up and two ways to overheat" {
  var stdout = FakeStdout.new()
  code = with Console = edit stdout, Log = FakeLog.new() { main() }
  expect code == 0
  expect stdout.out.utf8_lossy().lines() == [
    "11 nodes, 11 links",
    "1 reading left out as noise",
    "loop: 1874 readings at 34 to 79 °C, stable with 4 matches",
    "branch: 422 readings at 9 to 42 °C, stable with 3 matches",
    "branch: 354 readings at 83 to 115 °C, stable with 4 matches",
    "branch: 371 readings at 83 to 116 °C, stable with 4 matches",
  ]
}
