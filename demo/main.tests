import system { FakeLog, FakeStdout }

test "the demo finds both languages, the foreign phrase and the counselors" {
  var stdout = FakeStdout.new()
  code = with Console = edit stdout, Log = FakeLog.new() { main() }
  expect code == 0
  printed = stdout.out.utf8_lossy()
  expect printed.lines()[..4].map(line => line.cut(' ').0)
    == ["Chamba", "Hirat", "unknown", "Chamba"]
  expect printed.lines()[4..] == [
    "Chamba 58%, Hirat 30%, unknown 12%",
    "Everyone is free: Lerato (needs Chamba 67, Hirat 34; misses nothing)",
    "Thandi has it: Thandi and Pieter (needs Chamba 67, Hirat 34; misses nothing)",
    "Overlooking 50 letters: Thandi (needs Chamba 67; misses Hirat 34)",
  ]
}
