import system { FakeLog, FakeStdout }

test "the demo finds both languages and the foreign phrase" {
  var stdout = FakeStdout.new()
  code = with Console = edit stdout, Log = FakeLog.new() { main() }
  expect code == 0
  printed = stdout.out.utf8_lossy()
  expect printed.lines()[..4].map(line => line.cut(' ').0)
    == ["Chamba", "Hirat", "unknown", "Chamba"]
  expect printed.lines()[4..] == ["Chamba 58%, Hirat 30%, unknown 12%"]
}
