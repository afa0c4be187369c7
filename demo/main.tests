import system { FakeStdout }

test "each session is opened once and renewed once, and every request is counted" {
  var stdout = FakeStdout.new()
  with Console = edit stdout { main() }
  expect stdout.out.utf8_lossy().lines() == [
    "1000 sessions opened",
    "1000 tokens renewed",
    "4000 requests counted",
    "user 7 signed out, which leaves 999",
  ]
}
