import system { FakeStdout }

test "each session is opened and renewed once, every request is counted, and idle ones expire" {
  var stdout = FakeStdout.new()
  with Console = edit stdout { main() }
  expect stdout.out.utf8_lossy().lines() == [
    "1000 sessions opened",
    "1000 tokens renewed",
    "4000 requests counted",
    "user 7 signed out, which leaves 999",
    "user 1 is back at minute 20",
    "user 2 was away too long",
    "997 sessions expired, which leaves 1",
    "user 1 is back at minute 45",
    "new-3 has no session",
  ]
}
